#!/usr/bin/env python3
"""Works out the example survey another way, and compares the program's report with that.

It works in metres, integrates numerically, searches on shrinking grids and inverts the information
matrix, none of which the program does.
"""
import csv
import itertools
import os
import re
import subprocess
from collections import namedtuple
from math import cos, exp, expm1, gamma, inf, log, pi, sqrt
from pathlib import Path
from statistics import NormalDist

EXAMPLE = Path(__file__).resolve().parent.parent / "example"
KEEPS_A_NEST = ["", "no", "n", "false", "0", "na", "n/a", "-"]
Fit = namedtuple("Fit", "name aic effective_width cv degrees")
Error = namedtuple("Error", "origin cv degrees")


def read(name):
    return list(csv.DictReader((EXAMPLE / name).read_text().splitlines()))


def integrate(f, end, steps=200):
    weights = [1] + [4, 2] * (steps // 2 - 1) + [4, 1]
    return sum(w * f(end * i / steps) for i, w in enumerate(weights)) * end / steps / 3


def grid_search(f, limits):
    box = limits
    for _ in range(20):
        axes = [[a + (b - a) * i / 8 for i in range(9)] for a, b in box]
        best = max(itertools.product(*axes), key=f)
        box = [(max(low, x - (b - a) / 4), min(high, x + (b - a) / 4))
               for x, (a, b), (low, high) in zip(best, box, limits)]
    return best


def gradient(f, point):
    def moved(i, step):
        return f([x + step * (i == j) for j, x in enumerate(point)])
    return [(moved(i, 1e-5) - moved(i, -1e-5)) / 2e-5 for i in range(len(point))]


def fit(name, curve, limits, distances, width):
    def log_area(p):
        return log(integrate(lambda x: curve(x, *p), width))

    def log_likelihood(p, xs=distances):
        return sum(log(curve(x, *p)) for x in xs) - len(xs) * log_area(p)

    best = grid_search(log_likelihood, limits)
    scores = [gradient(lambda p: log_likelihood(p, [x]), best) for x in distances]
    size = range(len(best))
    m = [[sum(s[i] * s[j] for s in scores) for j in size] for i in size]
    g = gradient(log_area, best)
    if len(best) == 1:
        variance = g[0] ** 2 / m[0][0]
    else:
        variance = g[0] ** 2 * m[1][1] - 2 * g[0] * g[1] * m[0][1] + g[1] ** 2 * m[0][0]
        variance /= m[0][0] * m[1][1] - m[0][1] ** 2
    aic = 2 * len(best) - 2 * (log_likelihood(best) + len(distances) * log(width))
    return Fit(name, aic, exp(log_area(best)), sqrt(variance), len(distances) - len(best))


def fit_all(distances, width):
    families = [
        ("half-normal", lambda x, s: exp(-x * x / 2 / s / s), [(2, 100)]),
        ("hazard-rate", lambda x, s, b: -expm1(-(s / x) ** b) if x else 1, [(2, 40), (2, 20)]),
        ("cosine", lambda x, a: (1 + a * cos(pi * x / width)) / (1 + a), [(0, 0.999)]),
    ]
    return [fit(*family, distances, width) for family in families]


def student_95(degrees):
    peak = gamma((degrees + 1) / 2) / gamma(degrees / 2) / sqrt(pi * degrees)

    def nearness(t):
        half = integrate(lambda x: peak * (1 + x * x / degrees) ** (-(degrees + 1) / 2), t[0])
        return -abs(half - 0.475)
    return grid_search(nearness, [(1, 5)])[0]


def expect_row(report, section, start, expected):
    """Checks that a row's first numbers are these, to as many places as it shows."""
    text = report.split(section)[1].split("\n\n")[0]
    row = re.search(rf"^{start}(.*)", text, re.MULTILINE)[1]
    shown = re.findall(r"-?\d+\.?\d*", row)[:len(expected)]
    for number, value in zip(shown, expected, strict=True):
        places = len(number.partition(".")[2])
        assert number == f"{value:.{places}f}", f"{section}, {start}: {row} isn't {expected}"


usable = {row["nest"]: (row["line"], float(row["distance_m"])) for row in read("nests.csv")
          if row["distance_m"] and row["exclude"].strip().lower() in KEEPS_A_NEST}
width = sorted((x for _, x in usable.values()), reverse=True)[len(usable) // 20]
seen = [(line, x) for line, x in usable.values() if x <= width]


def sample_for(habitat, groups):
    """Returns what the habitat's curves are fitted to, by name, and those nests' distances."""
    habitat_of = {row["line"]: row["habitat"] for row in read("lines.csv")}
    choices = [(habitat, [x for line, x in seen if habitat_of[line] == habitat])]
    if group := groups.get(habitat):
        choices.append((f"Group {group}",
                        [x for line, x in seen if groups.get(habitat_of[line]) == group]))
    choices.append(("Whole survey", [x for _, x in seen]))
    return next((source, sample) for source, sample in choices if len(sample) >= 60)


def run(groups):
    lines = EXAMPLE / "lines.csv"
    if groups:
        lines = Path("lines.csv")
        lines.write_text("line,habitat,length_km,curve_group\n" + "".join(
            f"{row['line']},{row['habitat']},{row['length_km']},{groups.get(row['habitat'], '')}\n"
            for row in read("lines.csv")))
    return subprocess.check_output(
        [os.environ["PROGRAM"], lines, EXAMPLE / "nests.csv", EXAMPLE / "rates.csv",
         "--areas", EXAMPLE / "areas.csv"], encoding="utf-8")


def check(groups):
    """Takes the group of each habitat that has one."""
    report = run(groups)
    total, sum_of_lows, below, above, alone = 0, 0, {}, {}, {}

    for area in read("areas.csv"):
        habitat = area["habitat"]
        lengths = {row["line"]: float(row["length_km"])
                   for row in read("lines.csv") if row["habitat"] == habitat}
        own = [x for line, x in seen if line in lengths]
        source, sample = sample_for(habitat, groups)

        fits = fit_all(sample, width)
        best = min(fits, key=lambda f: f.aic)
        support = {f: exp(-f.aic / 2) / sum(exp(-g.aic / 2) for g in fits) for f in fits}
        for f in fits:
            expect_row(report, "VISIBILITY", f"{source} +{len(sample)} +{f.name}",
                       [f.aic, 100 * support[f], 100 * f.effective_width / width])

        km = sum(lengths.values())
        k = int(km ** 2 / sum(l * l for l in lengths.values()) + 0.5)
        per_km = len(own) / km
        counts = {line: sum(on == line for on, _ in seen) for line in lengths}
        scatter = sum(l * l * (counts[line] / l - per_km) ** 2 for line, l in lengths.items())
        disagreement = sum(support[f] * (f.effective_width - best.effective_width) ** 2
                           for f in fits)
        errors = [Error(habitat, sqrt(k / km ** 2 / (k - 1) * scatter) / per_km, k - 1),
                  Error("fit", best.cv, best.degrees),
                  Error("choice", sqrt(disagreement) / best.effective_width, inf)]
        errors[0] = errors[0]._replace(cv=max(errors[0].cv, 1 / sqrt(len(own))))

        nests = density = per_km / (2 * best.effective_width / 1000)
        general_first = sorted(read("rates.csv"), key=lambda row: row["habitat"])
        for row in {r["rate"]: r for r in general_first if r["habitat"] in ("", habitat)}.values():
            estimate, se = float(row["estimate"]), float(row["se"])
            density /= estimate
            errors.append(Error((row["rate"], estimate, se), se / estimate, inf))

        cv = sqrt(sum(e.cv ** 2 for e in errors))
        t = student_95(cv ** 4 / sum(e.cv ** 4 / e.degrees for e in errors))
        ratio = exp(t * sqrt(log(1 + cv ** 2)))
        expect_row(report, "DENSITY", habitat, [nests, density, density / ratio, density * ratio,
                                                100 * max(e.cv for e in errors) ** 2 / cv ** 2])

        count = density * float(area["area_km2"])
        expect_row(report, "POPULATION", habitat, [count, count / ratio, count * ratio])
        total += count
        sum_of_lows += count / ratio
        for e in errors:
            below[e.origin] = below.get(e.origin, 0) + e.cv / cv * (count - count / ratio)
            above[e.origin] = above.get(e.origin, 0) + e.cv / cv * (count * ratio - count)
            if e.origin != habitat:
                t = student_95(e.degrees) if e.degrees < inf else NormalDist().inv_cdf(0.975)
                lowest = count / exp(t * sqrt(log(1 + e.cv ** 2)))
                alone[e.origin] = alone.get(e.origin, 0) + count - lowest

    low = total - sqrt(sum(max(x, alone.get(origin, 0)) ** 2 for origin, x in below.items()))
    expect_row(report, "POPULATION", "Total", [total, max(low, sum_of_lows),
                                               total + sqrt(sum(x * x for x in above.values()))])


check({})
check({"Lowland": "Dry", "Logged hill": "Dry"})
check({"Peat swamp": "Wet", "Logged hill": "Too small"})
