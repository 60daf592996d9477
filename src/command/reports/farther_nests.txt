DENSITY PER KM²
Habitat  Nests  Orangutans     95% range  Largest uncertainty
Peat       129        0.50  0.28 to 0.92  nest counts on the lines (47%)
Burnt      108        0.42             -  -

NOTES
Burnt: it has fewer than 20 nests, so it uses the whole survey's visibility curve.
Burnt: its nests are farther from the line than the rest, so its estimate and range may be too high.
Burnt: no range, since one line can't show how much nest counts vary.

SURVEY
Nest records: 28 (28 counted, 0 excluded)
Strip: 25 m on each side of the line
Habitat  Lines  With no nests     km  Nests
Peat         6              0  6.000     24
Burnt        1              0  1.000      4

VISIBILITY CURVES
Fitted to     Nests  Curve         AIC  Support  Nests seen
Peat             24  half-normal  -2.7      40%         63%
Peat             24  hazard-rate  -0.9      16%         64%
Peat             24  cosine       -2.9      44%         62%  chosen
Whole survey     28  half-normal   0.3      42%         77%
Whole survey     28  hazard-rate   2.5      14%         81%
Whole survey     28  cosine        0.2      44%         74%  chosen

EXCLUDED NESTS
None.
