"""Surveys a simulated forest twice, and has the program compare the two."""
import random
import re
from collections import namedtuple

from forests import Line, Survey, half_normal, rates, run, walk

EARLIER_NESTS_PER_KM2 = {"Peat": 450, "Hill": 100}
Change = namedtuple("Change", "ratio low high trend")


def resurvey(line_count, ratio, same_lines=True, decay_ratio=1):
    """Returns the earlier survey and today's. Orangutans have changed by `ratio`, and, unknown to
    the team, the time that a nest lasts by `decay_ratio`."""
    surveys, richness = [], {}
    for prefix, change in [("earlier-", 1), ("", ratio * decay_ratio)]:
        lines = []
        for habitat, per_km2 in EARLIER_NESTS_PER_KM2.items():
            for number in range(line_count):
                name = f"{'' if same_lines else prefix}{habitat}{number}"

                # Lines differ for good with a cv of 50%, and from one survey to the next by 20%.
                lasting = richness.setdefault(name, random.gammavariate(4, 1 / 4))
                here = per_km2 * change * lasting * random.gammavariate(25, 1 / 25)
                lines.append(Line(name, habitat, 1, walk(1, here, half_normal(12))))
        surveys.append(Survey(lines, rates(decay_se=50)))
    return surveys


def compare(surveys):
    """Returns each row of the table of changes, with None for a missing number."""
    earlier, now = surveys
    ran = run(now, earlier)
    assert ran.returncode == int("no estimate" in ran.stdout), ran.stderr
    changes = {}
    for row in ran.stdout.split("\n\n")[0].splitlines()[2:]:
        if row.endswith("stretched."):
            continue
        name, _, _, ratio, span, trend, _ = re.split("  +", row)
        low, high = (None, None) if span == "-" else map(float, span.split(" to "))
        changes[name] = Change(None if ratio == "-" else float(ratio), low, high, trend)
    return changes
