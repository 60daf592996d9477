DENSITY PER KM²
Habitat  Nests  Orangutans           95% range  Largest uncertainty
Peat       129        0.50        0.28 to 0.92  nest counts on the lines (47%)
Tiny        16        0.06  0.000009 to 455.45  nest counts on the lines (96%)
Empty        0        0.00        0.00 to 0.36  nest counts on the lines (100%)

POPULATION
Habitat  Orangutans        95% range  Largest uncertainty
Peat            202       110 to 370  nest counts on the lines (47%)
Tiny            0.6  0.00009 to 4555  nest counts on the lines (96%)
Empty             0           0 to 4  nest counts on the lines (100%)
Total           203      110 to 4784  nest counts on the lines (94%)

NOTES
Tiny: it has fewer than 20 nests, so it uses the whole survey's visibility curve.
Tiny: its range is very wide, which widens any total too. More lines would narrow it.
Empty: it has fewer than 20 nests, so it uses the whole survey's visibility curve.

SURVEY
Nest records: 25 (25 counted, 0 excluded)
Strip: 25 m on each side of the line
Habitat  Lines  With no nests     km  Nests
Peat         6              0  6.000     24
Tiny         2              1  2.000      1
Empty        2              2  2.000      0

VISIBILITY CURVES
Fitted to     Nests  Curve         AIC  Support  Nests seen
Peat             24  half-normal  -2.7      40%         63%
Peat             24  hazard-rate  -0.9      16%         64%
Peat             24  cosine       -2.9      44%         62%  chosen
Whole survey     25  half-normal  -3.5      39%         62%
Whole survey     25  hazard-rate  -1.8      17%         62%
Whole survey     25  cosine       -3.7      44%         61%  chosen

EXCLUDED NESTS
None.
