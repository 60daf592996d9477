CHANGE IN ORANGUTANS PER KM²
Habitat  Earlier   Now  Ratio     95% range  Trend    Largest uncertainty
Open        1.10  1.10   1.00  0.51 to 1.95  unclear  nest counts on the lines (52%)
Swamp       1.71  1.71   1.00  0.44 to 2.25  unclear  nest counts on the lines (54%)
Hill        0.33  0.41   1.23  0.36 to 4.15  unclear  nest counts on the lines (88%)

DENSITY PER KM²
Habitat  Nests  Orangutans     95% range  Largest uncertainty
Open       283        1.10  0.63 to 1.94  nest counts on the lines (37%)
Swamp      437        1.71  0.90 to 3.23  nest counts on the lines (40%)
Hill       105        0.41  0.17 to 0.96  nest counts on the lines (73%)

NOTES
Hill: it has fewer than 20 nests, so it uses the visibility curve of the group Dry.

SURVEY
Nest records: 77 (77 counted, 0 excluded)
Strip: 25 m on each side of the line
Habitat  Lines  With no nests     km  Nests
Open         4              0  4.000     40
Swamp        4              0  4.000     26
Hill         4              0  4.000     11

VISIBILITY CURVES
Fitted to  Nests  Curve          AIC  Support  Nests seen
Open          40  half-normal   -2.4      43%         71%  chosen
Open          40  hazard-rate   -0.3      15%         75%
Open          40  cosine        -2.3      41%         68%
Swamp         26  half-normal  -35.1      82%         30%  chosen
Swamp         26  hazard-rate  -32.0      17%         35%
Swamp         26  cosine       -26.3       1%         50%
Group Dry     77  half-normal  -29.7      41%         52%  chosen
Group Dry     77  hazard-rate  -28.7      25%         50%
Group Dry     77  cosine       -29.3      34%         55%

EXCLUDED NESTS
None.

EARLIER SURVEY

DENSITY PER KM²
Habitat  Nests  Orangutans     95% range  Largest uncertainty
Open       283        1.10  0.63 to 1.94  nest counts on the lines (37%)
Swamp      437        1.71  0.90 to 3.23  nest counts on the lines (40%)
Hill        85        0.33  0.14 to 0.78  nest counts on the lines (69%)

NOTES
Hill: it has fewer than 20 nests, so it uses the visibility curve of the group Dry.

SURVEY
Nest records: 77 (77 counted, 0 excluded)
Strip: 25 m on each side of the line
Habitat  Lines  With no nests     km  Nests
Open         4              0  4.000     40
Swamp        4              0  4.000     26
Hill         4              0  4.000     11

VISIBILITY CURVES
Fitted to  Nests  Curve          AIC  Support  Nests seen
Open          40  half-normal   -2.4      43%         71%  chosen
Open          40  hazard-rate   -0.3      15%         75%
Open          40  cosine        -2.3      41%         68%
Swamp         26  half-normal  -35.1      82%         30%  chosen
Swamp         26  hazard-rate  -32.0      17%         35%
Swamp         26  cosine       -26.3       1%         50%
Group Dry     51  half-normal   -7.4      43%         64%  chosen
Group Dry     51  hazard-rate   -5.2      15%         67%
Group Dry     51  cosine        -7.3      42%         63%

EXCLUDED NESTS
None.
