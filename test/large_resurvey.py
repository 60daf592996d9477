#!/usr/bin/env python3
"""Compares two surveys far larger than any real ones, with over 100,000 nests between them."""
import random

from repeated_surveys import compare, resurvey

random.seed(1)
changes = compare(resurvey(4500, ratio=0.5))
print(changes)
for name in ["Peat", "Hill", "Overall"]:
    assert abs(changes[name].ratio - 0.5) < 0.04 and changes[name].trend == "fell"
