#!/usr/bin/env python3
"""Measures how often a habitat that borrows a curve is warned of. README.md quotes the results.

It takes about two minutes. After `stet build`, run: PROGRAM=$PWD/tmp/main slow/borrowed_curves.py
"""
import random
import sys
from pathlib import Path
from statistics import mean

sys.path.append(str(Path(__file__).resolve().parent.parent / "test"))
from forests import AREA_KM2, estimate_each, half_normal_survey, judge


def measure(per_km2, scale):
    """Returns a sparse habitat's mean estimate as a share of the truth, and how often its nests are
    called nearer, and farther. The rest of the survey has a scale of 12 m."""
    habitats = {"Open": (12, 450, 12), "Sparse": (8, per_km2, scale)}
    surveys = estimate_each(half_normal_survey(habitats, 1, lambda: 1) for _ in range(200))
    ratio, _ = judge(surveys, "Sparse", per_km2 / 250 * AREA_KM2)
    notes = [" ".join(found["Sparse"][3]) for found in surveys]
    assert all("uses the whole survey's" in said for said in notes)
    nearer, farther = (mean(word in said for said in notes) for word in ["nearer", "farther"])
    print(f"Its nests are called nearer in {nearer:.1%}, and farther in {farther:.1%}")
    return ratio, nearer, farther


random.seed(1)

# Where the curve suits, each note should appear by luck one time in forty.
ratio, nearer, farther = measure(125, 12)
assert 0.95 < ratio < 1.05 and 0 < nearer < 0.06 and 0 < farther < 0.06

# One can see half as far, three quarters as far, and twice as far. About 30 nests are seen.
ratio, nearer, farther = measure(250, 6)
assert 0.55 < ratio < 0.65 and 0.92 < nearer and farther < 0.01
ratio, nearer, farther = measure(167, 9)
assert 0.8 < ratio < 0.9 and 0.12 < nearer < 0.32 and farther < 0.01
ratio, nearer, farther = measure(80, 24)
assert 1.3 < ratio < 1.45 and nearer < 0.01 and 0.38 < farther < 0.58

# One can see half as far, but only about 5 nests are seen.
ratio, nearer, farther = measure(40, 6)
assert 0.5 < ratio < 0.6 and 0.1 < nearer < 0.28 and farther < 0.01
