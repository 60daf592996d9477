DENSITY PER KM²
Habitat  Nests  Orangutans     95% range  Largest uncertainty
Peat       129        0.50  0.28 to 0.92  nest counts on the lines (47%)

NOTES
Records with no distance or no known line: 1. Without them, density may be too low.

SURVEY
Nest records: 30 (24 counted, 6 excluded)
Strip: 25 m on each side of the line
Habitat  Lines  With no nests     km  Nests
Peat         6              0  6.000     24

VISIBILITY CURVES
Fitted to  Nests  Curve         AIC  Support  Nests seen
Peat          24  half-normal  -2.7      40%         63%
Peat          24  hazard-rate  -0.9      16%         64%
Peat          24  cosine       -2.9      44%         62%  chosen

EXCLUDED NESTS
Row  Nest  Reason
 26  x1    excluded by the team: yes
 27  x2    excluded by the team: no leaves left
 28  x3    excluded by the team: 1
 29  x4    no distance was recorded
 30  x5    outside the strip, at 31 m
 31  p1    already counted in row 2
