#!/usr/bin/env python3
"""Measures the range when visibility falls away right from the line. README.md quotes the result.

Every curve that's fitted is level at the line, so this is a known limit and not a goal.
"""
import random

from forests import AREA_KM2, Line, Survey, estimate_each, judge, walk

NESTS_PER_KM2 = 400


def survey():
    """Visibility halves every 6 metres."""
    return Survey([Line(number, "Peat", 1, walk(1, NESTS_PER_KM2, lambda x: 0.5 ** (x / 6)))
                   for number in range(15)])


random.seed(1)
surveys = estimate_each(survey() for _ in range(200))
ratio, coverage = judge(surveys, "Peat", NESTS_PER_KM2 / 250 * AREA_KM2)

# In longer runs 55% of ranges hold the truth, and these limits are three standard errors from that.
assert 0.7 < ratio < 0.8 and 0.44 < coverage < 0.66
