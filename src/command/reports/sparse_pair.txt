DENSITY PER KM²
Habitat  Nests  Orangutans     95% range  Largest uncertainty
Peat       283        1.10  0.63 to 1.94  nest counts on the lines (37%)
Hill       149        0.58  0.20 to 1.66  nest counts on the lines (63%)
Scrub      235        0.92  0.38 to 2.21  nest counts on the lines (48%)
Ridge       70        0.27  0.07 to 1.10  nest counts on the lines (83%)

NOTES
Hill: it has fewer than 20 nests, so it uses the visibility curve of the group thick.
Scrub: it has fewer than 20 nests, so it uses the visibility curve of the group thick.
Ridge: it has fewer than 20 nests, so it uses the whole survey's visibility curve.

SURVEY
Nest records: 70 (70 counted, 0 excluded)
Strip: 25 m on each side of the line
Habitat  Lines  With no nests     km  Nests
Peat         4              0  4.000     40
Hill         4              1  4.000     11
Scrub        3              0  3.000     13
Ridge        3              0  3.000      6

VISIBILITY CURVES
Fitted to     Nests  Curve          AIC  Support  Nests seen
Peat             40  half-normal   -2.4      43%         71%  chosen
Peat             40  hazard-rate   -0.3      15%         75%
Peat             40  cosine        -2.3      41%         68%
Group thick      24  half-normal  -22.1      64%         37%  chosen
Group thick      24  hazard-rate  -19.1      15%         44%
Group thick      24  cosine       -19.9      21%         50%
Whole survey     70  half-normal  -19.4      42%         57%  chosen
Whole survey     70  hazard-rate  -17.4      15%         58%
Whole survey     70  cosine       -19.4      42%         57%

EXCLUDED NESTS
None.
