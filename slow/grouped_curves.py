#!/usr/bin/env python3
"""Measures what a group does for a sparse habitat in thick forest. README.md quotes the results.

It takes about two minutes. After `stet build`, run: PROGRAM=$PWD/tmp/main slow/grouped_curves.py
"""
import random
import sys
from pathlib import Path
from statistics import mean

sys.path.append(str(Path(__file__).resolve().parent.parent / "test"))
from forests import AREA_KM2, estimate_each, half_normal_survey, judge

# One can see half as far in the swamp and on the hill. About 30 nests are seen on the hill.
HABITATS = {"Open": (12, 450, 12), "Swamp": (12, 450, 6), "Hill": (8, 250, 6)}

random.seed(1)
SURVEYS = [half_normal_survey(HABITATS, 1, lambda: 1) for _ in range(200)]


def measure(group):
    """Returns the hill's mean estimate as a share of the truth, how often its range holds the truth,
    and how often its nests are called nearer, when these habitats are in one group."""
    groups = dict.fromkeys(group, "Alike")
    found = estimate_each(survey._replace(groups=groups) for survey in SURVEYS)
    ratio, coverage = judge(found, "Hill", 250 / 250 * AREA_KM2)
    nearer = mean("nearer" in " ".join(each["Hill"][3]) for each in found)
    print(f"Its nests are called nearer in {nearer:.1%}")
    return ratio, coverage, nearer


ratio, coverage, nearer = measure([])
assert 0.67 < ratio < 0.77 and 0.65 < coverage < 0.85 and 0.55 < nearer < 0.75
ratio, coverage, nearer = measure(["Swamp", "Hill"])
assert 0.95 < ratio < 1.05 and coverage > 0.93 and nearer < 0.06

# The wrong group is worse than none.
ratio, coverage, nearer = measure(["Open", "Hill"])
assert 0.57 < ratio < 0.67 and 0.35 < coverage < 0.55 and nearer > 0.9
