DENSITY PER KM²
Habitat  Nests  Orangutans     95% range  Largest uncertainty
Peat       345        1.35  0.78 to 2.34  nest counts on the lines (39%)
Lowland      0        0.00  0.00 to 0.25  nest counts on the lines (100%)
Hill        46        0.18  0.02 to 1.79  nest counts on the lines (91%)
Scrub       57        0.22  0.04 to 1.37  nest counts on the lines (87%)

NOTES
Lowland: the team excluded 12 of its 12 records. Check the exclude column.
Lowland: it has fewer than 20 nests, so it uses the whole survey's visibility curve.
Hill: it has fewer than 20 nests, so it uses the whole survey's visibility curve.
Scrub: the team excluded 3 of its 8 records. Check the exclude column.
Scrub: it has fewer than 20 nests, so it uses the whole survey's visibility curve.

SURVEY
Nest records: 66 (49 counted, 17 excluded)
Strip: 25 m on each side of the line
Habitat  Lines  With no nests     km  Nests
Peat         4              0  4.000     40
Lowland      3              3  3.000      0
Hill         3              1  3.000      4
Scrub        3              1  3.000      5

VISIBILITY CURVES
Fitted to     Nests  Curve          AIC  Support  Nests seen
Peat             40  half-normal   -9.6      44%         58%  chosen
Peat             40  hazard-rate   -7.4      15%         62%
Peat             40  cosine        -9.5      42%         58%
Whole survey     49  half-normal  -12.0      45%         58%  chosen
Whole survey     49  hazard-rate   -9.7      14%         66%
Whole survey     49  cosine       -11.8      41%         58%

EXCLUDED NESTS
Row  Nest  Reason
 42  l1    excluded by the team: none
 43  l2    excluded by the team: none
 44  l3    excluded by the team: none
 45  l4    excluded by the team: none
 46  l5    excluded by the team: none
 47  l6    excluded by the team: none
 48  l7    excluded by the team: none
 49  l8    excluded by the team: none
 50  l9    excluded by the team: none
 51  l10   excluded by the team: none
 52  l11   excluded by the team: none
 53  l12   excluded by the team: none
 54  h1    excluded by the team: squirrel
 56  h3    excluded by the team: old
 65  s6    excluded by the team: 0.9
 66  s7    excluded by the team: 8.9
 67  s8    excluded by the team: 4.6
