#!/usr/bin/env python3
"""Surveys simulated forests whose orangutans are known, and checks what the program makes of them."""
import random
from math import exp

from forests import AREA_KM2, Line, Survey, estimate, estimate_each, judge, rates, walk

DECAY_DAYS = 250
DENSITIES = {"Peat": 1.5, "Hill": 0.2}
TRUTH = {name: density * AREA_KM2 for name, density in DENSITIES.items()}
TRUTH["Total"] = sum(TRUTH.values())

# The second of these isn't in any family that the program fits.
VISIBILITIES = [lambda x: exp(-x * x / 400), lambda x: exp(-(x / 21) ** 3)]


def survey(line_count, visibility, decay_cv):
    lines = []
    for habitat, density in DENSITIES.items():
        for number in range(line_count):
            km = random.choice([0.5, 1, 1.5])
            patchiness = random.gammavariate(6, 1 / 6)
            seen = walk(km, patchiness * density * 0.9 * 1.1 * DECAY_DAYS, visibility)
            lines.append(Line(f"{habitat}{number}", habitat, km, seen))

    decay = DECAY_DAYS * random.lognormvariate(0, decay_cv)
    return Survey(lines, rates(share_building=0.9, nests_per_day=1.1, days_to_decay=decay,
                               decay_se=decay * decay_cv))


random.seed(1)

# Ordinary surveys are about right on average, and their ranges hold the truth as often as they say.
# The limits on that are three standard errors from 95%.
surveys = estimate_each(survey(12, VISIBILITIES[i % 2], decay_cv=0.1) for i in range(300))
for name, truth in TRUTH.items():
    ratio, coverage = judge(surveys, name, truth)
    assert 0.9 < ratio < 1.1 and 0.912 < coverage < 0.988

# A survey far larger than any real one, with over 100,000 nests, closes in on the truth.
for name, (value, low, high, _) in estimate(survey(7000, VISIBILITIES[0], decay_cv=0)).items():
    print(f"{name}: {value} ({low} to {high})")
    assert abs(value / TRUTH[name] - 1) < 0.03
