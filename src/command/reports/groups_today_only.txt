CHANGE IN ORANGUTANS PER KM²
Habitat  Earlier   Now  Ratio     95% range  Trend    Largest uncertainty
Peat        1.21  1.10   0.91  0.47 to 1.77  unclear  nest counts on the lines (53%)
Swamp       1.23  1.28   1.04  0.46 to 2.36  unclear  nest counts on the lines (49%)
Hill        0.69  0.20   0.29  0.05 to 1.33  unclear  nest counts on the lines (85%)
Hill: its curve's source changed, so its range is stretched.

DENSITY PER KM²
Habitat  Nests  Orangutans     95% range  Largest uncertainty
Peat       283        1.10  0.63 to 1.94  nest counts on the lines (37%)
Swamp      328        1.28  0.66 to 2.50  nest counts on the lines (35%)
Hill        52        0.20  0.05 to 0.79  nest counts on the lines (78%)

NOTES
Hill: it has fewer than 20 nests, so it uses the visibility curve of the group Thick.

SURVEY
Nest records: 70 (70 counted, 0 excluded)
Strip: 25 m on each side of the line
Habitat  Lines  With no nests     km  Nests
Peat         4              0  4.000     40
Swamp        4              0  4.000     26
Hill         4              1  4.000      4

VISIBILITY CURVES
Fitted to    Nests  Curve          AIC  Support  Nests seen
Peat            40  half-normal   -2.4      43%         71%  chosen
Peat            40  hazard-rate   -0.3      15%         75%
Peat            40  cosine        -2.3      41%         68%
Swamp           26  half-normal  -20.5      55%         40%  chosen
Swamp           26  hazard-rate  -17.8      14%         46%
Swamp           26  cosine       -19.4      31%         50%
Group Thick     30  half-normal  -25.3      60%         39%  chosen
Group Thick     30  hazard-rate  -22.4      14%         45%
Group Thick     30  cosine       -23.5      25%         50%

EXCLUDED NESTS
None.

EARLIER SURVEY

DENSITY PER KM²
Habitat  Nests  Orangutans     95% range  Largest uncertainty
Peat       309        1.21  0.71 to 2.06  nest counts on the lines (34%)
Swamp      314        1.23  0.62 to 2.44  nest counts on the lines (48%)
Hill       176        0.69  0.35 to 1.35  nest counts on the lines (63%)

NOTES
Hill: it has fewer than 20 nests, so it uses the whole survey's visibility curve.

SURVEY
Nest records: 89 (89 counted, 0 excluded)
Strip: 25 m on each side of the line
Habitat  Lines  With no nests     km  Nests
Peat         4              0  4.000     42
Swamp        4              0  4.000     28
Hill         4              0  4.000     19

VISIBILITY CURVES
Fitted to     Nests  Curve          AIC  Support  Nests seen
Peat             42  half-normal   -3.8      44%         68%  chosen
Peat             42  hazard-rate   -1.7      15%         72%
Peat             42  cosine        -3.7      41%         66%
Swamp            28  half-normal  -16.5      44%         45%  chosen
Swamp            28  hazard-rate  -14.0      13%         50%
Swamp            28  cosine       -16.4      43%         50%
Whole survey     89  half-normal  -31.4      45%         54%  chosen
Whole survey     89  hazard-rate  -29.0      14%         56%
Whole survey     89  cosine       -31.2      41%         55%

EXCLUDED NESTS
None.
