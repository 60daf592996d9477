DENSITY PER KM²
Habitat  Nests  Orangutans     95% range  Largest uncertainty
Hill        94        0.37  0.12 to 1.15  nest counts on the lines (75%)
Peat       283        1.10  0.63 to 1.94  nest counts on the lines (37%)
Burnt       56        0.22  0.06 to 0.84  nest counts on the lines (79%)
Swamp      328        1.28  0.66 to 2.50  nest counts on the lines (35%)
Empty        0        0.00  0.00 to 0.41  nest counts on the lines (100%)

NOTES
Hill: it has fewer than 20 nests, so it uses the visibility curve of the group Thick.
Burnt: it has fewer than 20 nests, so it uses the visibility curve of the group Open.
Empty: it has fewer than 20 nests, so it uses the visibility curve of the group Thick.

SURVEY
Nest records: 81 (81 counted, 0 excluded)
Strip: 25 m on each side of the line
Habitat  Lines  With no nests     km  Nests
Hill         5              2  5.000      9
Peat         4              0  4.000     40
Burnt        3              0  3.000      6
Swamp        4              0  4.000     26
Empty        3              3  3.000      0

VISIBILITY CURVES
Fitted to    Nests  Curve          AIC  Support  Nests seen
Peat            40  half-normal   -2.4      43%         71%  chosen
Peat            40  hazard-rate   -0.3      15%         75%
Peat            40  cosine        -2.3      41%         68%
Swamp           26  half-normal  -20.5      55%         40%  chosen
Swamp           26  hazard-rate  -17.8      14%         46%
Swamp           26  cosine       -19.4      31%         50%
Group Open      46  half-normal   -2.8      44%         71%  chosen
Group Open      46  hazard-rate   -0.8      16%         75%
Group Open      46  cosine        -2.7      40%         69%
Group Thick     35  half-normal  -30.7      66%         38%  chosen
Group Thick     35  hazard-rate  -27.6      14%         44%
Group Thick     35  cosine       -28.3      20%         50%

EXCLUDED NESTS
None.
