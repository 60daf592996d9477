DENSITY PER KM²
Habitat  Nests  Orangutans     95% range  Largest uncertainty
Peat      1079        4.22  2.68 to 6.63  nest decay time (37%)

SURVEY
Nest records: 120 (114 counted, 6 excluded)
Strip: 11.1 m on each side of the line
Habitat  Lines  With no nests     km  Nests
Peat         6              0  6.000    114

VISIBILITY CURVES
Fitted to  Nests  Curve          AIC  Support  Nests seen
Peat         114  half-normal  -12.2      36%         69%
Peat         114  hazard-rate  -12.8      48%         79%  chosen
Peat         114  cosine       -10.7      16%         67%

EXCLUDED NESTS
Row  Nest  Reason
  2  p1    outside the strip, at 19.2 m
 16  p15   outside the strip, at 11.5 m
 23  p22   outside the strip, at 12.9 m
 44  p43   outside the strip, at 13.9 m
 72  p71   outside the strip, at 15.6 m
112  p111  outside the strip, at 12.1 m
