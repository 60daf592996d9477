DENSITY PER KM²
Habitat  Nests  Orangutans     95% range  Largest uncertainty
Peat       129        0.50  0.28 to 0.92  nest counts on the lines (47%)
Hill        35        0.14  0.05 to 0.37  nest counts on the lines (82%)

NOTES
Hill: it has fewer than 20 nests, so it uses the whole survey's visibility curve.

SURVEY
Nest records: 31 (30 counted, 1 excluded)
Strip: 25 m on each side of the line
Habitat  Lines  With no nests     km  Nests
Peat         6              0  6.000     24
Hill         6              0  6.000      6

VISIBILITY CURVES
Fitted to     Nests  Curve         AIC  Support  Nests seen
Peat             24  half-normal  -2.7      40%         63%
Peat             24  hazard-rate  -0.9      16%         64%
Peat             24  cosine       -2.9      44%         62%  chosen
Whole survey     30  half-normal  -8.3      38%         55%
Whole survey     30  hazard-rate  -7.2      21%         52%
Whole survey     30  cosine       -8.5      41%         57%  chosen

EXCLUDED NESTS
Row  Nest  Reason
 32  h7    outside the strip, at 40 m
