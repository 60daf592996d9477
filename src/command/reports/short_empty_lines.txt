CHANGE IN ORANGUTANS PER KM²
Habitat  Earlier   Now  Ratio     95% range  Trend    Largest uncertainty
Peat        2.98  1.97   0.66  0.42 to 1.04  unclear  nest counts on the lines (51%)

DENSITY PER KM²
Habitat  Nests  Orangutans     95% range  Largest uncertainty
Peat       505        1.97  1.26 to 3.10  nest decay time (44%)

SURVEY
Nest records: 126 (126 counted, 0 excluded)
Strip: 25 m on each side of the line
Habitat  Lines  With no nests      km  Nests
Peat        10              8  10.080    126

VISIBILITY CURVES
Fitted to  Nests  Curve          AIC  Support  Nests seen
Peat         126  half-normal  -60.4      50%         49%  chosen
Peat         126  hazard-rate  -57.3      10%         54%
Peat         126  cosine       -60.0      40%         53%

EXCLUDED NESTS
None.

EARLIER SURVEY

DENSITY PER KM²
Habitat  Nests  Orangutans     95% range  Largest uncertainty
Peat       761        2.98  2.04 to 4.34  nest decay time (55%)

SURVEY
Nest records: 190 (190 counted, 0 excluded)
Strip: 25 m on each side of the line
Habitat  Lines  With no nests      km  Nests
Peat        10              8  10.080    190

VISIBILITY CURVES
Fitted to  Nests  Curve          AIC  Support  Nests seen
Peat         190  half-normal  -92.0      53%         50%  chosen
Peat         190  hazard-rate  -88.3       8%         54%
Peat         190  cosine       -91.4      39%         53%

EXCLUDED NESTS
None.
