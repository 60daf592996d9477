DENSITY PER KM²
Habitat  Nests  Orangutans      95% range  Largest uncertainty
Peat       588        2.30   1.30 to 4.07  nest counts on the lines (43%)
Hill        39        0.15  0.005 to 4.54  nest counts on the lines (97%)

NOTES
Peat: its curve fits poorly, so the estimate may be far out. Look for rounded distances.
Hill: the team excluded 2 of its 5 records. Check the exclude column.
Hill: its group Dry has fewer than 20 nests.
Hill: it has fewer than 20 nests, so it uses the whole survey's visibility curve.
Hill: its nests are farther from the line than the rest, so its estimate and range may be too high.
Hill: its curve fits poorly, so the estimate may be far out. Look for rounded distances.
Hill: its range is very wide, which widens any total too. More lines would narrow it.

SURVEY
Nest records: 57 (55 counted, 2 excluded)
Strip: 25 m on each side of the line
Habitat  Lines  With no nests     km  Nests
Peat         4              0  4.000     52
Hill         3              2  3.000      3

VISIBILITY CURVES
Fitted to     Nests  Curve          AIC  Support  Nests seen
Peat             52  half-normal  -33.1      57%         44%  chosen
Peat             52  hazard-rate  -29.1       8%         50%
Peat             52  cosine       -32.1      35%         50%
Whole survey     55  half-normal  -22.0      45%         52%  chosen
Whole survey     55  hazard-rate  -20.3      20%         50%
Whole survey     55  cosine       -21.5      35%         55%

EXCLUDED NESTS
Row  Nest  Reason
 54  h1    excluded by the team: squirrel
 55  h2    excluded by the team: old
