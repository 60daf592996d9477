DENSITY PER KM²
Habitat  Nests  Orangutans  95% range  Largest uncertainty
Peat         -           -          -  -
Hill         -           -          -  -

NOTES
Peat: no estimate, since the whole survey has fewer than the 60 nests that a curve needs.
Hill: no estimate, since the whole survey has fewer than the 60 nests that a curve needs.
Records with no distance or no known line: 2. Without them, density may be too low.

SURVEY
Nest records: 7 (2 counted, 5 excluded)
Strip: 30 m on each side of the line
Habitat  Lines  With no nests     km  Nests
Peat         2              1  2.500      1
Hill         2              1  3.000      1

VISIBILITY CURVES
None.

EXCLUDED NESTS
Row  Nest  Reason
  3  b     outside the strip, at 31.5 m
  4  c     its line isn't in the lines file
  5  d     no distance was recorded
  6  e     excluded by the team: eagle's nest
  7  a     already counted in row 2
