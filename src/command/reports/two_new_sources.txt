CHANGE IN ORANGUTANS PER KM²
Habitat  Earlier   Now  Ratio     95% range  Trend    Largest uncertainty
Open        3.32  3.32   1.00  0.67 to 1.48  unclear  nest counts on the lines (50%)
Swamp       1.71  1.71   1.00  0.44 to 2.25  unclear  nest counts on the lines (54%)
Hill        0.58  1.19   2.04  0.38 to 5.32  unclear  nest counts on the lines (85%)
Burnt       1.05  0.13   0.13  0.02 to 0.56  fell     nest counts on the lines (91%)
Overall     1.59  1.68   1.06  0.61 to 1.57  unclear  fit of the visibility curve (54%)
Hill: its curve's source changed, so its range is stretched.
Burnt: its curve's source changed, so its range is stretched.

DENSITY PER KM²
Habitat  Nests  Orangutans     95% range  Largest uncertainty
Open       848        3.32  2.22 to 4.95  nest decay time (47%)
Swamp      437        1.71  0.90 to 3.23  nest counts on the lines (40%)
Hill       303        1.19  0.60 to 2.36  nest counts on the lines (56%)
Burnt       34        0.13  0.03 to 0.55  nest counts on the lines (90%)

POPULATION
Habitat  Orangutans    95% range  Largest uncertainty
Open            332   222 to 495  nest decay time (47%)
Swamp           137    72 to 258  nest counts on the lines (40%)
Hill            178    89 to 354  nest counts on the lines (56%)
Burnt             8      2 to 33  nest counts on the lines (90%)
Total           654  408 to 1053  nest decay time (41%)

NOTES
Hill: it has fewer than 20 nests, so it uses the visibility curve of the group Thick.
Burnt: it has fewer than 20 nests, so it uses the whole survey's visibility curve.

SURVEY
Nest records: 168 (168 counted, 0 excluded)
Strip: 25 m on each side of the line
Habitat  Lines  With no nests     km  Nests
Open         4              0  4.000    120
Swamp        4              0  4.000     26
Hill         4              0  4.000     18
Burnt        4              1  4.000      4

VISIBILITY CURVES
Fitted to     Nests  Curve          AIC  Support  Nests seen
Open            120  half-normal  -11.2      45%         71%  chosen
Open            120  hazard-rate   -9.0      15%         75%
Open            120  cosine       -10.9      39%         68%
Swamp            26  half-normal  -35.1      82%         30%  chosen
Swamp            26  hazard-rate  -32.0      17%         35%
Swamp            26  cosine       -26.3       1%         50%
Group Thick      44  half-normal  -61.0      88%         30%  chosen
Group Thick      44  hazard-rate  -57.0      12%         35%
Group Thick      44  cosine       -45.9       0%         50%
Whole survey    168  half-normal  -42.6      36%         59%
Whole survey    168  hazard-rate  -41.4      19%         59%
Whole survey    168  cosine       -43.1      45%         59%  chosen

EXCLUDED NESTS
None.

EARLIER SURVEY

DENSITY PER KM²
Habitat  Nests  Orangutans     95% range  Largest uncertainty
Open       848        3.32  2.22 to 4.95  nest decay time (47%)
Swamp      437        1.71  0.90 to 3.23  nest counts on the lines (40%)
Hill       149        0.58  0.30 to 1.14  nest counts on the lines (67%)
Burnt      269        1.05  0.60 to 1.83  nest counts on the lines (35%)

NOTES
Hill: it has fewer than 20 nests, so it uses the whole survey's visibility curve.
Hill: its nests are nearer to the line than the rest, so its estimate and range may be too low.

SURVEY
Nest records: 202 (202 counted, 0 excluded)
Strip: 25 m on each side of the line
Habitat  Lines  With no nests     km  Nests
Open         4              0  4.000    120
Swamp        4              0  4.000     26
Hill         4              0  4.000     18
Burnt        4              0  4.000     38

VISIBILITY CURVES
Fitted to     Nests  Curve          AIC  Support  Nests seen
Open            120  half-normal  -11.2      45%         71%  chosen
Open            120  hazard-rate   -9.0      15%         75%
Open            120  cosine       -10.9      39%         68%
Swamp            26  half-normal  -35.1      82%         30%  chosen
Swamp            26  hazard-rate  -32.0      17%         35%
Swamp            26  cosine       -26.3       1%         50%
Burnt            38  half-normal   -2.2      43%         71%  chosen
Burnt            38  hazard-rate   -0.1      16%         75%
Burnt            38  cosine        -2.0      41%         68%
Whole survey    202  half-normal  -45.0      35%         61%
Whole survey    202  hazard-rate  -43.4      16%         61%
Whole survey    202  cosine       -45.6      49%         61%  chosen

EXCLUDED NESTS
None.
