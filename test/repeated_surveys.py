"""Surveys a simulated forest twice, and has the program compare the two."""
import os
import random
import re
import subprocess
from collections import namedtuple
from math import exp
from pathlib import Path
from tempfile import TemporaryDirectory

from forests import AREA_KM2, RATES, walk

EARLIER_NESTS_PER_KM2 = {"Peat": 450, "Hill": 100}
Change = namedtuple("Change", "ratio low high trend")


def resurvey(line_count, ratio, same_lines=True, decay_ratio=1):
    """Returns each file's rows. Orangutans have changed by `ratio`, and, unknown to the team, the
    time that a nest lasts by `decay_ratio`."""
    files = {"rates": RATES[:-1] + ["days_to_decay,,250,50"],
             "areas": ["habitat,area_km2"] + [f"{name},{AREA_KM2}" for name in EARLIER_NESTS_PER_KM2]}
    richness = {}
    for prefix, change in [("earlier-", 1), ("", ratio * decay_ratio)]:
        lines, nests = ["line,habitat,length_km"], ["nest,line,distance_m,exclude"]
        for habitat, per_km2 in EARLIER_NESTS_PER_KM2.items():
            for number in range(line_count):
                line = f"{'' if same_lines else prefix}{habitat}{number}"
                lines.append(f"{line},{habitat},1")

                # Lines differ for good with a cv of 50%, and from one survey to the next by 20%.
                lasting = richness.setdefault(line, random.gammavariate(4, 1 / 4))
                here = per_km2 * change * lasting * random.gammavariate(25, 1 / 25)
                for distance in walk(1, here, lambda x: exp(-(x / 12) ** 2 / 2)):
                    nests.append(f"{len(nests)},{line},{distance:.1f},")
        files |= {f"{prefix}lines": lines, f"{prefix}nests": nests}
    return files


def compare(files):
    """Returns each row of the table of changes, with None for a missing number."""
    with TemporaryDirectory(dir=".") as folder:
        for name, rows in files.items():
            Path(folder, name).write_text("\n".join(rows))
        ran = subprocess.run(
            [os.environ["PROGRAM"], "lines", "nests", "rates", "--areas", "areas",
             "--earlier-lines", "earlier-lines", "--earlier-nests", "earlier-nests"],
            cwd=folder, capture_output=True, encoding="utf-8")

    assert ran.returncode == int("no estimate" in ran.stdout), ran.stderr
    changes = {}
    for row in ran.stdout.split("\n\n")[0].splitlines()[2:]:
        if row.endswith("stretched."):
            continue
        name, _, _, ratio, span, trend, _ = re.split("  +", row)
        low, high = (None, None) if span == "-" else map(float, span.split(" to "))
        changes[name] = Change(None if ratio == "-" else float(ratio), low, high, trend)
    return changes
