DENSITY PER KM²
Habitat  Nests  Orangutans     95% range  Largest uncertainty
Peat       283        1.10  0.63 to 1.94  nest counts on the lines (37%)
Swamp      328        1.28  0.66 to 2.50  nest counts on the lines (35%)
Ridge       70        0.27  0.07 to 1.09  nest counts on the lines (83%)

NOTES
Ridge: it has fewer than 20 nests, so it uses the whole survey's visibility curve.

SURVEY
Nest records: 72 (72 counted, 0 excluded)
Strip: 25 m on each side of the line
Habitat  Lines  With no nests     km  Nests
Peat         4              0  4.000     40
Swamp        4              0  4.000     26
Ridge        3              0  3.000      6

VISIBILITY CURVES
Fitted to     Nests  Curve          AIC  Support  Nests seen
Peat             40  half-normal   -2.4      43%         71%  chosen
Peat             40  hazard-rate   -0.3      15%         75%
Peat             40  cosine        -2.3      41%         68%
Swamp            26  half-normal  -20.5      55%         40%  chosen
Swamp            26  hazard-rate  -17.8      14%         46%
Swamp            26  cosine       -19.4      31%         50%
Whole survey     72  half-normal  -19.4      43%         57%  chosen
Whole survey     72  hazard-rate  -17.3      15%         58%
Whole survey     72  cosine       -19.4      42%         58%

EXCLUDED NESTS
None.
