CHANGE IN ORANGUTANS PER KM²
Habitat  Earlier   Now  Ratio     95% range  Trend    Largest uncertainty
Open        3.32  3.32   1.00  0.79 to 1.27  unclear  nest counts on the lines (47%)
Hill        1.57  0.74   0.47  0.30 to 1.55  unclear  nest counts on the lines (71%)
Hill: its curve's source changed, so its range is stretched.

DENSITY PER KM²
Habitat  Nests  Orangutans     95% range  Largest uncertainty
Open       848        3.32  2.34 to 4.70  nest decay time (61%)
Hill       190        0.74  0.49 to 1.12  nest decay time (45%)

NOTES
Hill: it has fewer than 60 nests, so it uses the whole survey's visibility curve.
Hill: its nests are nearer to the line than the rest, so its estimate and range may be too low.

SURVEY
Nest records: 359 (359 counted, 0 excluded)
Strip: 25 m on each side of the line
Habitat  Lines  With no nests      km  Nests
Open        10              0  10.000    300
Hill        10              0  10.000     59

VISIBILITY CURVES
Fitted to     Nests  Curve          AIC  Support  Nests seen
Open            300  half-normal  -30.9      50%         71%  chosen
Open            300  hazard-rate  -28.5      15%         75%
Open            300  cosine       -30.2      35%         68%
Whole survey    359  half-normal  -68.7      34%         63%
Whole survey    359  hazard-rate  -66.5      12%         65%
Whole survey    359  cosine       -69.6      54%         62%  chosen

EXCLUDED NESTS
None.

EARLIER SURVEY

DENSITY PER KM²
Habitat  Nests  Orangutans     95% range  Largest uncertainty
Open       848        3.32  2.34 to 4.70  nest decay time (61%)
Hill       402        1.57  1.00 to 2.47  nest decay time (36%)

SURVEY
Nest records: 360 (360 counted, 0 excluded)
Strip: 25 m on each side of the line
Habitat  Lines  With no nests      km  Nests
Open        10              0  10.000    300
Hill        10              0  10.000     60

VISIBILITY CURVES
Fitted to  Nests  Curve          AIC  Support  Nests seen
Open         300  half-normal  -30.9      50%         71%  chosen
Open         300  hazard-rate  -28.5      15%         75%
Open         300  cosine       -30.2      35%         68%
Hill          60  half-normal  -83.0      89%         30%  chosen
Hill          60  hazard-rate  -78.8      11%         35%
Hill          60  cosine       -62.9       0%         50%

EXCLUDED NESTS
None.
