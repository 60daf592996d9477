DENSITY PER KM²
Habitat  Nests  Orangutans     95% range  Largest uncertainty
Peat       345        1.35  0.78 to 2.34  nest counts on the lines (39%)
Lowland    264        1.03  0.55 to 1.93  nest counts on the lines (42%)
Hill        84        0.33  0.11 to 0.96  nest counts on the lines (81%)
Scrub       78        0.30  0.08 to 1.23  nest counts on the lines (84%)
Ridge       87        0.34  0.10 to 1.21  nest counts on the lines (81%)

NOTES
Hill: its group Dri has fewer than 20 nests.
Hill: it has fewer than 20 nests, so it uses the whole survey's visibility curve.
Scrub: it has fewer than 20 nests, so it uses the visibility curve of the group Dry.
Ridge: it has fewer than 20 nests, so it uses the whole survey's visibility curve.

SURVEY
Nest records: 88 (88 counted, 0 excluded)
Strip: 25 m on each side of the line
Habitat  Lines  With no nests     km  Nests
Peat         4              0  4.000     40
Lowland      4              0  4.000     26
Hill         4              1  4.000      9
Scrub        3              0  3.000      6
Ridge        3              0  3.000      7

VISIBILITY CURVES
Fitted to     Nests  Curve          AIC  Support  Nests seen
Peat             40  half-normal   -9.6      44%         58%  chosen
Peat             40  hazard-rate   -7.4      15%         62%
Peat             40  cosine        -9.5      42%         58%
Lowland          26  half-normal  -11.0      44%         49%  chosen
Lowland          26  hazard-rate   -8.7      14%         55%
Lowland          26  cosine       -10.9      42%         52%
Group Dry        32  half-normal  -14.4      44%         49%
Group Dry        32  hazard-rate  -11.9      12%         55%
Group Dry        32  cosine       -14.4      44%         51%  chosen
Whole survey     88  half-normal  -32.0      47%         53%  chosen
Whole survey     88  hazard-rate  -29.1      11%         59%
Whole survey     88  cosine       -31.8      42%         54%

EXCLUDED NESTS
None.
