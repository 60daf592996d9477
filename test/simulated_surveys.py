#!/usr/bin/env python3
"""Surveys simulated forests whose orangutans are known, and checks what the program makes of them."""
import os
import random
import re
import subprocess
from math import exp
from pathlib import Path
from statistics import mean

WIDTH_M = 30
AREA_KM2 = 1000
DECAY_DAYS = 250
DENSITIES = {"Peat": 1.5, "Hill": 0.2}
TRUTH = {name: density * AREA_KM2 for name, density in DENSITIES.items()}
TRUTH["Total"] = sum(TRUTH.values())

# The second of these isn't in any family that the program fits.
VISIBILITIES = [lambda x: exp(-x * x / 400), lambda x: exp(-(x / 21) ** 3)]


def walk(km, nests_per_km2, visibility):
    """Yields the distances of the nests that are seen from one line."""
    per_km = nests_per_km2 * 2 * WIDTH_M / 1000
    along = random.expovariate(per_km)
    while along < km:
        distance = random.uniform(0, WIDTH_M)
        if random.random() < visibility(distance):
            yield distance
        along += random.expovariate(per_km)


def survey(line_count, visibility, decay_cv):
    """Returns the estimate, low and high for each population."""
    lines, nests = ["line,habitat,length_km"], ["nest,line,distance_m,exclude"]
    for habitat, density in DENSITIES.items():
        for number in range(line_count):
            km = random.choice([0.5, 1, 1.5])
            patchiness = random.gammavariate(6, 1 / 6)
            lines.append(f"{habitat}{number},{habitat},{km}")
            for distance in walk(km, patchiness * density * 0.9 * 1.1 * DECAY_DAYS, visibility):
                nests.append(f"{len(nests)},{habitat}{number},{distance:.1f},")

    decay = DECAY_DAYS * random.lognormvariate(0, decay_cv)
    rates = ["rate,habitat,estimate,se", "share_building,,0.9,0", "nests_per_day,,1.1,0",
             f"days_to_decay,,{decay},{decay * decay_cv}"]
    areas = ["habitat,area_km2"] + [f"{habitat},{AREA_KM2}" for habitat in DENSITIES]
    for name, rows in dict(lines=lines, nests=nests, rates=rates, areas=areas).items():
        Path(name).write_text("\n".join(rows))

    report = subprocess.check_output(
        [os.environ["PROGRAM"], "lines", "nests", "rates", "--areas", "areas"], encoding="utf-8")
    counted, excluded = map(int, re.search(r"(\d+) counted, (\d+) excluded", report).groups())
    assert counted + excluded == len(nests) - 1
    assert excluded == report.count("outside the strip")
    rows = re.findall(r"^(\w+) +(\S+) +(\S+) to (\S+)", report.split("\n\n")[1], re.MULTILINE)
    return {name: [float(number) for number in numbers] for name, *numbers in rows}


random.seed(1)

# Ordinary surveys are about right on average, and their ranges hold the truth as often as they say.
# The limits on that are three standard errors from 95%.
surveys = [survey(12, VISIBILITIES[i % 2], decay_cv=0.1) for i in range(300)]
for name, truth in TRUTH.items():
    ratio = mean(found[name][0] for found in surveys) / truth
    coverage = mean(found[name][1] <= truth <= found[name][2] for found in surveys)
    print(f"{name}: {ratio:.3f} of the truth, which {coverage:.1%} of ranges hold")
    assert 0.9 < ratio < 1.1 and 0.912 < coverage < 0.988

# A survey far larger than any real one, with over 100,000 nests, closes in on the truth.
for name, (estimate, low, high) in survey(7000, VISIBILITIES[0], decay_cv=0).items():
    print(f"{name}: {estimate} ({low} to {high})")
    assert abs(estimate / TRUTH[name] - 1) < 0.03
