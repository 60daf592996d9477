"""Walks lines in simulated forests, and runs the program on what was seen."""
import os
import random
import re
import subprocess
from concurrent.futures import ThreadPoolExecutor
from math import exp
from pathlib import Path
from statistics import mean
from tempfile import TemporaryDirectory

WIDTH_M = 30
AREA_KM2 = 1000

# These are exact, so that their errors can't hide a range that's too narrow.
RATES = ["rate,habitat,estimate,se", "share_building,,1,0", "nests_per_day,,1,0",
         "days_to_decay,,250,0"]


def walk(km, nests_per_km2, visibility):
    """Yields the distances of the nests that are seen from one line."""
    per_km = nests_per_km2 * 2 * WIDTH_M / 1000
    along = random.expovariate(per_km)
    while along < km:
        distance = random.uniform(0, WIDTH_M)
        if random.random() < visibility(distance):
            yield distance
        along += random.expovariate(per_km)


def half_normal_survey(habitats, line_km, patchiness):
    """Each habitat has a number of lines, of nests per km², and a half-normal scale in metres."""
    lines, nests = ["line,habitat,length_km"], ["nest,line,distance_m,exclude"]
    for name, (line_count, per_km2, scale) in habitats.items():
        for number in range(line_count):
            lines.append(f"{name}{number},{name},{line_km}")
            for x in walk(line_km, patchiness() * per_km2, lambda x: exp(-(x / scale) ** 2 / 2)):
                nests.append(f"{len(nests)},{name}{number},{x:.1f},")
    return habitats, lines, nests, RATES


def with_groups(survey, groups):
    """Adds a column of groups to a survey's lines, from the group of each habitat that has one."""
    habitats, [heading, *lines], nests, rates = survey
    grouped = [f"{line},{groups.get(line.split(',')[1], '')}" for line in lines]
    return habitats, [f"{heading},curve_group", *grouped], nests, rates


def estimate(habitats, lines, nests, rates):
    """Takes each file's rows, and returns each population's estimate, low, high and notes."""
    areas = ["habitat,area_km2"] + [f"{habitat},{AREA_KM2}" for habitat in habitats]
    with TemporaryDirectory(dir=".") as folder:
        for name, rows in dict(lines=lines, nests=nests, rates=rates, areas=areas).items():
            Path(folder, name).write_text("\n".join(rows))
        report = subprocess.check_output(
            [os.environ["PROGRAM"], "lines", "nests", "rates", "--areas", "areas"],
            cwd=folder, encoding="utf-8")

    counted, excluded = map(int, re.search(r"(\d+) counted, (\d+) excluded", report).groups())
    assert counted + excluded == len(nests) - 1
    assert excluded == report.count("outside the strip")
    rows = re.findall(r"^(\w+) +(\S+) +(\S+) to (\S+)", report.split("\n\n")[1], re.MULTILINE)
    notes = re.findall(r"^(\w+): (.*)", report, re.MULTILINE)
    return {name: [*map(float, numbers), [note for about, note in notes if about == name]]
            for name, *numbers in rows}


def estimate_each(surveys):
    with ThreadPoolExecutor(4) as pool:
        return list(pool.map(lambda survey: estimate(*survey), surveys))


def judge(surveys, name, truth):
    """Returns the mean estimate as a share of the truth, and the share of ranges that hold it."""
    ratio = mean(found[name][0] for found in surveys) / truth
    coverage = mean(found[name][1] <= truth <= found[name][2] for found in surveys)
    print(f"{name}: {ratio:.3f} of the truth, which {coverage:.1%} of ranges hold")
    return ratio, coverage
