DENSITY PER KM²
Habitat  Nests  Orangutans     95% range  Largest uncertainty
Peat       345        1.35  0.78 to 2.34  nest counts on the lines (39%)
Hill         -           -             -  -
Scrub        -           -             -  -

NOTES
Hill: no estimate, since no curve can be fitted to the distances.
Scrub: the team excluded 6 of its 16 records. Check the exclude column.
Scrub: no estimate, since no curve can be fitted to the distances.

SURVEY
Nest records: 68 (62 counted, 6 excluded)
Strip: 25 m on each side of the line
Habitat  Lines  With no nests     km  Nests
Peat         4              0  4.000     40
Hill         2              0  2.000     12
Scrub        2              0  2.000     10

VISIBILITY CURVES
Fitted to    Nests  Curve         AIC  Support  Nests seen
Peat            40  half-normal  -9.6      44%         58%  chosen
Peat            40  hazard-rate  -7.4      15%         62%
Peat            40  cosine       -9.5      42%         58%
Group Thick     22  half-normal     -        -           -  can't be fitted
Group Thick     22  hazard-rate     -        -           -  can't be fitted
Group Thick     22  cosine          -        -           -  can't be fitted

EXCLUDED NESTS
Row  Nest  Reason
 54  s1    excluded by the team: old
 55  s2    excluded by the team: old
 56  s3    excluded by the team: old
 57  s4    excluded by the team: old
 58  s5    excluded by the team: old
 59  s6    excluded by the team: old
