DENSITY PER KM²
Habitat  Nests  Orangutans     95% range  Largest uncertainty
Peat       129        0.50  0.28 to 0.92  nest counts on the lines (47%)
Hill       253        0.99  0.50 to 1.97  nest counts on the lines (34%)

SURVEY
Nest records: 48 (48 counted, 0 excluded)
Strip: 25 m on each side of the line
Habitat  Lines  With no nests     km  Nests
Peat         6              0  6.000     24
Hill         6              0  6.000     24

VISIBILITY CURVES
Fitted to  Nests  Curve          AIC  Support  Nests seen
Peat          24  half-normal   -2.7      40%         63%
Peat          24  hazard-rate   -0.9      16%         64%
Peat          24  cosine        -2.9      44%         62%  chosen
Hill          24  half-normal  -29.4      79%         32%  chosen
Hill          24  hazard-rate  -26.4      18%         41%
Hill          24  cosine       -23.2       4%         50%

EXCLUDED NESTS
None.
