#!/usr/bin/env python3
"""Runs a survey of about 100,000 nests, in 2,500 habitats that each borrow from one of 50 groups."""
import random
from statistics import mean

from forests import AREA_KM2, estimate, half_normal_survey

# Each habitat's half-normal scale in metres, and its nests per km², so that about 40 are seen.
KINDS = [(6, 1300), (9, 870)]
habitats = {f"H{at}_": (2, KINDS[at % 2][1], KINDS[at % 2][0]) for at in range(2500)}
groups = {name: f"G{at % 50}" for at, name in enumerate(habitats)}

random.seed(1)
found = estimate(half_normal_survey(habitats, 1, lambda: 1)._replace(groups=groups))
for scale, per_km2 in KINDS:
    names = [name for name in habitats if habitats[name][2] == scale]
    ratio = mean(found[name][0] for name in names) / (per_km2 / 250 * AREA_KM2)
    print(f"With a scale of {scale} m: {ratio:.3f} of the truth")
    assert abs(ratio - 1) < 0.03
