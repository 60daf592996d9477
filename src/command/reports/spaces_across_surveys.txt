CHANGE IN ORANGUTANS PER KM²
Habitat     Earlier   Now  Ratio     95% range  Trend  Largest uncertainty
Peat swamp     1.37  0.56   0.41  0.23 to 0.74  fell   nest counts on the lines (57%)

DENSITY PER KM²
Habitat     Nests  Orangutans     95% range  Largest uncertainty
Peat swamp    209        0.56  0.23 to 1.37  nest counts on the lines (64%)

SURVEY
Nest records: 31 (31 counted, 0 excluded)
Strip: 25 m on each side of the line
Habitat     Lines  With no nests     km  Nests
Peat swamp      6              0  6.000     31

VISIBILITY CURVES
Fitted to   Nests  Curve          AIC  Support  Nests seen
Peat swamp     31  half-normal  -13.5      45%         49%  chosen
Peat swamp     31  hazard-rate  -11.2      14%         55%
Peat swamp     31  cosine       -13.4      42%         52%

EXCLUDED NESTS
None.

EARLIER SURVEY

DENSITY PER KM²
Habitat     Nests  Orangutans     95% range  Largest uncertainty
Peat swamp    512        1.37  0.57 to 3.28  nest counts on the lines (69%)

SURVEY
Nest records: 76 (76 counted, 0 excluded)
Strip: 25 m on each side of the line
Habitat     Lines  With no nests     km  Nests
Peat swamp      6              0  6.000     76

VISIBILITY CURVES
Fitted to   Nests  Curve          AIC  Support  Nests seen
Peat swamp     76  half-normal  -35.6      47%         50%  chosen
Peat swamp     76  hazard-rate  -32.9      12%         54%
Peat swamp     76  cosine       -35.3      41%         53%

EXCLUDED NESTS
None.
