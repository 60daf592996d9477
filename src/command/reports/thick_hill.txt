DENSITY PER KM²
Habitat  Nests  Orangutans     95% range  Largest uncertainty
Peat       516        2.02  1.27 to 3.21  nest decay time (37%)
Swamp      814        3.18  1.93 to 5.25  nest decay time (31%)
Hill       232        0.91  0.31 to 2.63  nest counts on the lines (79%)

NOTES
Hill: it has fewer than 60 nests, so it uses the visibility curve of the group Thick.

SURVEY
Nest records: 156 (156 counted, 0 excluded)
Strip: 25 m on each side of the line
Habitat  Lines  With no nests     km  Nests
Peat         4              0  4.000     73
Swamp        4              0  4.000     65
Hill         4              1  4.000     18

VISIBILITY CURVES
Fitted to    Nests  Curve          AIC  Support  Nests seen
Peat            73  half-normal   -6.0      44%         71%  chosen
Peat            73  hazard-rate   -3.9      15%         75%
Peat            73  cosine        -5.8      40%         68%
Swamp           65  half-normal  -53.6      71%         40%  chosen
Swamp           65  hazard-rate  -50.2      14%         45%
Swamp           65  cosine       -50.5      15%         50%
Group Thick     83  half-normal  -73.4      83%         39%  chosen
Group Thick     83  hazard-rate  -69.4      12%         44%
Group Thick     83  cosine       -68.0       6%         50%

EXCLUDED NESTS
None.
