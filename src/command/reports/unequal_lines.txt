DENSITY PER KM²
Habitat  Nests  Orangutans     95% range  Largest uncertainty
Peat       181        0.71             -  -
Swamp      250        0.98  0.49 to 1.97  nest counts on the lines (41%)
Hill       245        0.96             -  -
Ridge      156        0.61  0.29 to 1.30  nest counts on the lines (43%)

NOTES
Peat: no range, since one line is most of its distance.
Hill: no range, since one line is most of its distance.

SURVEY
Nest records: 128 (128 counted, 0 excluded)
Strip: 25 m on each side of the line
Habitat  Lines  With no nests      km  Nests
Peat         9              8  10.080     45
Swamp        2              0   4.700     29
Hill         2              0   4.800     29
Ridge        5              0   6.500     25

VISIBILITY CURVES
Fitted to  Nests  Curve          AIC  Support  Nests seen
Peat          45  half-normal  -20.4      45%         49%  chosen
Peat          45  hazard-rate  -17.9      13%         55%
Peat          45  cosine       -20.2      41%         52%
Swamp         29  half-normal  -12.5      44%         49%  chosen
Swamp         29  hazard-rate  -10.1      14%         54%
Swamp         29  cosine       -12.3      42%         52%
Hill          29  half-normal  -12.5      44%         49%  chosen
Hill          29  hazard-rate  -10.1      14%         54%
Hill          29  cosine       -12.3      42%         52%
Ridge         25  half-normal  -10.6      44%         49%  chosen
Ridge         25  hazard-rate   -8.3      14%         54%
Ridge         25  cosine       -10.5      42%         52%

EXCLUDED NESTS
None.
