#!/usr/bin/env python3
"""Measures how often a range holds the truth when lines differ in length. README.md quotes it.

It takes about a minute. After `stet build`, run: PROGRAM=$PWD/tmp/main slow/unequal_lines.py
"""
import random
import sys
from pathlib import Path

sys.path.append(str(Path(__file__).resolve().parent.parent / "test"))
from forests import AREA_KM2, Line, Survey, estimate_each, half_normal, judge, walk

NESTS_PER_KM2 = 600
PATCH_KM = 3


def stretches(km):
    """Yields the length of a line that's in each patch that it crosses."""
    stretch = random.uniform(0, PATCH_KM)
    while km > 0:
        yield min(stretch, km)
        km, stretch = km - stretch, PATCH_KM


def survey(lengths):
    lines = []
    for number, km in enumerate(lengths):
        seen = []
        for stretch in stretches(km):
            seen += walk(stretch, NESTS_PER_KM2 * random.gammavariate(2, 1 / 2), half_normal(12))
        lines.append(Line(number, "Peat", km, seen))
    return Survey(lines)


def coverage(lengths):
    print(lengths)
    surveys = estimate_each(survey(lengths) for _ in range(400))
    return judge(surveys, "Peat", NESTS_PER_KM2 / 250 * AREA_KM2)[1]


random.seed(1)

# Each survey has ten lines and 11.8 km. This limit is three standard errors below 95%.
assert coverage([1.18] * 10) > 0.917
assert coverage([4, 2, 1.3, 1, 1] + [0.5] * 5) > 0.917

# Two long lines may agree by luck. This is a known limit, and not a goal.
assert 0.87 < coverage([5] * 2 + [0.225] * 8) < 0.95
