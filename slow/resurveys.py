#!/usr/bin/env python3
"""Measures how often a ratio's range holds the truth, and each trend is called. README.md quotes it.

It takes a few minutes. After `stet build`, run: PROGRAM=$PWD/tmp/main slow/resurveys.py
"""
import random
import sys
from concurrent.futures import ThreadPoolExecutor
from pathlib import Path
from statistics import mean

sys.path.append(str(Path(__file__).resolve().parent.parent / "test"))
from repeated_surveys import compare, resurvey


def measure(ratio, **design):
    """Returns three lists, each for Peat, Hill and Overall: the share of resurveys whose range holds
    `ratio`, the share that are called `fell`, and the share that are called `rose`."""
    with ThreadPoolExecutor(4) as pool:
        tables = list(pool.map(compare, [resurvey(12, ratio, **design) for _ in range(300)]))

    shares = []
    for name in ["Peat", "Hill", "Overall"]:
        rows = [table[name] for table in tables]
        held = mean(row.low is not None and row.low <= ratio <= row.high for row in rows)
        fell, rose = (mean(row.trend == trend for row in rows) for trend in ["fell", "rose"])
        print(f"{ratio} {design} {name}: held {held:.1%}, fell {fell:.1%}, rose {rose:.1%}")
        shares.append((held, fell, rose))
    return zip(*shares)


random.seed(1)

# The lower limit on how often a range holds the truth is three standard errors below 95%.
held, fell, rose = measure(0.5)
assert min(held) > 0.912 and fell[2] > 0.75 and max(rose) == 0

# With no change, each trend should be called by luck about one time in forty.
held, fell, rose = measure(1)
assert min(held) > 0.912 and max(fell + rose) < 0.053

# On new lines the patchiness doesn't cancel, so a halving is often missed.
held, fell, rose = measure(0.5, same_lines=False)
assert min(held) > 0.912 and 0.4 < fell[2] < 0.8 and max(rose) == 0

# Nests that decay sooner than the rates file says pass for a fall.
held, fell, rose = measure(1, decay_ratio=0.7)
assert held[2] < 0.8 and fell[2] > 0.2
