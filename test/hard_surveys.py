#!/usr/bin/env python3
"""Measures the ranges in surveys that the method finds hard. README.md quotes the results.

These are known limits and not goals. If the method gets better, change them here and there.
"""
import random

from forests import AREA_KM2, estimate_each, half_normal_survey, judge


def measure(habitats, line_km, patchiness):
    surveys = estimate_each(half_normal_survey(habitats, line_km, patchiness) for _ in range(200))
    return {name: judge(surveys, name, per_km2 / 250 * AREA_KM2)
            for name, (_, per_km2, _) in habitats.items()}


random.seed(1)

# A sparse habitat borrows a curve that comes mostly from a forest where one can see twice as far.
found = measure({"Open": (12, 450, 12), "Thick": (8, 250, 6)}, 1, lambda: 1)
ratio, coverage = found["Thick"]
assert 0.55 < ratio < 0.65 and 0.35 < coverage < 0.45

# The habitat that has its own curve doesn't suffer for it.
ratio, coverage = found["Open"]
assert 0.95 < ratio < 1.05 and coverage > 0.95

# Two lines in a patchy forest may agree by luck.
ratio, coverage = measure({"Peat": (2, 450, 12)}, 8, lambda: random.gammavariate(6, 1 / 6))["Peat"]
assert 0.95 < ratio < 1.05 and 0.87 < coverage < 0.93
