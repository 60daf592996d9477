#!/usr/bin/env python3
"""Measures the ranges in surveys that the method finds hard. README.md quotes the results.

These are known limits and not goals. If the method gets better, change them here and there.
"""
import random
from math import exp

from forests import AREA_KM2, estimate_each, judge, walk

# These are exact, so that their errors can't hide a range that's too narrow.
RATES = ["rate,habitat,estimate,se", "share_building,,1,0", "nests_per_day,,1,0",
         "days_to_decay,,250,0"]


def survey(habitats, line_km, patchiness):
    """Each habitat has a number of lines, of nests per km², and a half-normal scale in metres."""
    lines, nests = ["line,habitat,length_km"], ["nest,line,distance_m,exclude"]
    for name, (line_count, per_km2, scale) in habitats.items():
        for number in range(line_count):
            lines.append(f"{name}{number},{name},{line_km}")
            for x in walk(line_km, patchiness() * per_km2, lambda x: exp(-(x / scale) ** 2 / 2)):
                nests.append(f"{len(nests)},{name}{number},{x:.1f},")
    return habitats, lines, nests, RATES


def measure(habitats, line_km, patchiness):
    surveys = estimate_each(survey(habitats, line_km, patchiness) for _ in range(200))
    return {name: judge(surveys, name, per_km2 / 250 * AREA_KM2)
            for name, (_, per_km2, _) in habitats.items()}


random.seed(1)

# A sparse habitat borrows a curve that comes mostly from a forest where one can see twice as far.
found = measure({"Open": (12, 450, 12), "Thick": (8, 250, 6)}, 1, lambda: 1)
ratio, coverage = found["Thick"]
assert 0.55 < ratio < 0.65 and 0.35 < coverage < 0.45

# The habitat that has its own curve doesn't suffer for it.
ratio, coverage = found["Open"]
assert 0.95 < ratio < 1.05 and coverage > 0.95

# Two lines in a patchy forest may agree by luck.
ratio, coverage = measure({"Peat": (2, 450, 12)}, 8, lambda: random.gammavariate(6, 1 / 6))["Peat"]
assert 0.95 < ratio < 1.05 and 0.87 < coverage < 0.93
