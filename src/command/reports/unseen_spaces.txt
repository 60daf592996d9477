DENSITY PER KM²
Habitat     Nests  Orangutans     95% range  Largest uncertainty
Peat swamp    283        1.10  0.63 to 1.94  nest counts on the lines (37%)
Lowland       328        1.28  0.66 to 2.50  nest counts on the lines (35%)
Hill          118        0.46  0.16 to 1.32  nest counts on the lines (69%)

NOTES
Hill: it has fewer than 20 nests, so it uses the visibility curve of the group Dry land.

SURVEY
Nest records: 75 (75 counted, 0 excluded)
Strip: 25 m on each side of the line
Habitat     Lines  With no nests     km  Nests
Peat swamp      4              0  4.000     40
Lowland         4              0  4.000     26
Hill            4              1  4.000      9

VISIBILITY CURVES
Fitted to       Nests  Curve          AIC  Support  Nests seen
Peat swamp         40  half-normal   -2.4      43%         71%  chosen
Peat swamp         40  hazard-rate   -0.3      15%         75%
Peat swamp         40  cosine        -2.3      41%         68%
Lowland            26  half-normal  -20.5      55%         40%  chosen
Lowland            26  hazard-rate  -17.8      14%         46%
Lowland            26  cosine       -19.4      31%         50%
Group Dry land     35  half-normal  -30.7      66%         38%  chosen
Group Dry land     35  hazard-rate  -27.6      14%         44%
Group Dry land     35  cosine       -28.3      20%         50%

EXCLUDED NESTS
None.
