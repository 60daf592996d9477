"""Walks lines in simulated forests, and runs the program on what was seen."""
import os
import random
import re
import subprocess
from collections import namedtuple
from concurrent.futures import ThreadPoolExecutor
from math import exp
from pathlib import Path
from statistics import mean
from tempfile import TemporaryDirectory

WIDTH_M = 30
AREA_KM2 = 1000


def rates(share_building=1, nests_per_day=1, days_to_decay=250, decay_se=0):
    """Returns the rows of a rates file. By default they're exact, so that their errors can't hide a
    range that's too narrow."""
    return ["rate,habitat,estimate,se", f"share_building,,{share_building},0",
            f"nests_per_day,,{nests_per_day},0", f"days_to_decay,,{days_to_decay},{decay_se}"]


Line = namedtuple("Line", "name habitat km distances")

# `groups` has the group of each habitat that has one. If it's None, there's no column of groups.
Survey = namedtuple("Survey", "lines rates groups", defaults=[rates(), None])


def half_normal(scale):
    return lambda x: exp(-(x / scale) ** 2 / 2)


def walk(km, nests_per_km2, visibility):
    """Returns the distances of the nests that are seen from one line."""
    per_km = nests_per_km2 * 2 * WIDTH_M / 1000
    seen, along = [], random.expovariate(per_km)
    while along < km:
        distance = random.uniform(0, WIDTH_M)
        if random.random() < visibility(distance):
            seen.append(distance)
        along += random.expovariate(per_km)
    return seen


def half_normal_survey(habitats, line_km, patchiness):
    """Each habitat has a number of lines, of nests per km², and a half-normal scale in metres."""
    return Survey([Line(f"{name}{number}", name, line_km,
                        walk(line_km, patchiness() * per_km2, half_normal(scale)))
                   for name, (line_count, per_km2, scale) in habitats.items()
                   for number in range(line_count)])


def files_of(survey):
    """Returns the rows of each of a survey's files, by the file's name."""
    has_groups = survey.groups is not None
    lines = ["line,habitat,length_km" + (",curve_group" if has_groups else "")]
    nests = ["nest,line,distance_m,exclude"]
    for name, habitat, km, distances in survey.lines:
        group = f",{survey.groups.get(habitat, '')}" if has_groups else ""
        lines.append(f"{name},{habitat},{km}{group}")
        for distance in distances:
            nests.append(f"{len(nests)},{name},{distance:.1f},")

    habitats = dict.fromkeys(line.habitat for line in survey.lines)
    areas = ["habitat,area_km2"] + [f"{habitat},{AREA_KM2}" for habitat in habitats]
    return dict(lines=lines, nests=nests, rates=survey.rates, areas=areas)


def run(survey, earlier=None):
    """Runs the program on a survey. Its rates and areas serve any earlier one too."""
    files, options = files_of(survey), []
    if earlier:
        earlier_files = files_of(earlier)
        for name in ["lines", "nests"]:
            files[f"earlier-{name}"] = earlier_files[name]
            options += [f"--earlier-{name}", f"earlier-{name}"]

    with TemporaryDirectory(dir=".") as folder:
        for name, rows in files.items():
            Path(folder, name).write_text("\n".join(rows))
        return subprocess.run(
            [os.environ["PROGRAM"], "lines", "nests", "rates", "--areas", "areas", *options],
            cwd=folder, capture_output=True, encoding="utf-8")


def estimate(survey):
    """Returns each population's estimate, low, high and notes."""
    ran = run(survey)
    assert ran.returncode == 0, ran.stderr
    report = ran.stdout

    counted, excluded = map(int, re.search(r"(\d+) counted, (\d+) excluded", report).groups())
    assert counted + excluded == sum(len(line.distances) for line in survey.lines)
    assert excluded == report.count("outside the strip")
    rows = re.findall(r"^(\w+) +(\S+) +(\S+) to (\S+)", report.split("\n\n")[1], re.MULTILINE)
    notes = re.findall(r"^(\w+): (.*)", report, re.MULTILINE)
    return {name: [*map(float, numbers), [note for about, note in notes if about == name]]
            for name, *numbers in rows}


def estimate_each(surveys):
    with ThreadPoolExecutor(4) as pool:
        return list(pool.map(estimate, surveys))


def judge(surveys, name, truth):
    """Returns the mean estimate as a share of the truth, and the share of ranges that hold it."""
    ratio = mean(found[name][0] for found in surveys) / truth
    coverage = mean(found[name][1] <= truth <= found[name][2] for found in surveys)
    print(f"{name}: {ratio:.3f} of the truth, which {coverage:.1%} of ranges hold")
    return ratio, coverage
