DENSITY PER KM²
Habitat  Nests  Orangutans     95% range  Largest uncertainty
Peat       314        1.23  0.70 to 2.16  nest counts on the lines (34%)
Swamp      512        2.00  1.12 to 3.59  nest counts on the lines (33%)
Hill       133        0.52  0.22 to 1.25  nest counts on the lines (71%)

NOTES
Hill: it has fewer than 20 nests, so it uses the visibility curve of the group Thick.
Hill: its nests are farther from the line than the rest, so its estimate and range may be too high.

SURVEY
Nest records: 90 (85 counted, 5 excluded)
Strip: 21.1 m on each side of the line
Habitat  Lines  With no nests     km  Nests
Peat         4              0  4.000     38
Swamp        4              0  4.000     36
Hill         4              0  4.000     11

VISIBILITY CURVES
Fitted to    Nests  Curve          AIC  Support  Nests seen
Peat            38  half-normal   -0.9      41%         75%
Peat            38  hazard-rate    1.2      15%         78%
Peat            38  cosine        -1.0      44%         72%  chosen
Swamp           36  half-normal  -26.0      53%         42%  chosen
Swamp           36  hazard-rate  -23.4      14%         47%
Swamp           36  cosine       -25.1      33%         50%
Group Thick     47  half-normal  -22.1      48%         49%  chosen
Group Thick     47  hazard-rate  -19.9      16%         51%
Group Thick     47  cosine       -21.5      36%         53%

EXCLUDED NESTS
Row  Nest  Reason
 14  p13   outside the strip, at 22.4 m
 22  p21   outside the strip, at 24.1 m
 79  h2    outside the strip, at 22.8 m
 90  x1    excluded by the team: squirrel
 91  x2    outside the strip, at 41 m
