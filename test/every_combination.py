#!/usr/bin/env python3
"""Checks the built program's printed reports against trying every combination, on random stacks.

This covers what lies outside the claims: reading the file, the average gap, Python and the report.
"""
import itertools
import json
import math
import os
import random
import re
import subprocess
from decimal import Decimal
from fractions import Fraction


def exact(number):
    return Fraction(str(number))


def random_stack(rng):
    processes = [
        {"name": f"p{i}", "sigma": rng.randint(1, 30) / 1000, "tightest": rng.randint(0, 60) / 1000}
        for i in range(5)
    ]
    dimensions = []
    for i in range(rng.randint(1, 6)):
        dimension = {"name": f"d{i}", "nominal": rng.randint(0, 9999) / 100}
        dimension["effect"] = rng.choice(["opens", "closes"])
        if rng.random() < 0.3:
            part = {key: rng.randint(1, 60) / 1000 for key in ["plus", "minus"]}
            dimension["purchased"] = part | {"sigma": rng.randint(1, 20) / 1000, "cost": 1.25}
        else:
            offered = rng.sample(processes, rng.randint(1, 4))
            dimension["costs"] = {p["name"]: (rng.randint(0, 300) + int(5 / p["sigma"])) / 100 for p in offered}
        dimensions.append(dimension)

    mean = float(mean_gap(dimensions))
    low = round(mean - rng.uniform(-0.01, 0.2), 4)
    high = round(mean + rng.uniform(0.05, 0.2), 4)
    return {
        "name": "random",
        "clearance": {"min": low, "max": high},
        "target_yield": rng.choice([80, 99, 99.73]),
        "processes": processes,
        "dimensions": dimensions,
    }


def mean_gap(dimensions):
    total = 0
    for dimension in dimensions:
        part = dimension.get("purchased", {"plus": 0, "minus": 0})
        size = exact(dimension["nominal"]) + (exact(part["plus"]) - exact(part["minus"])) / 2
        total += size if dimension["effect"] == "opens" else -size
    return total


def menu(dimension, shop):
    """Maps each way of getting the dimension to its cost and sigma."""
    if part := dimension.get("purchased"):
        return {"purchased": (exact(part["cost"]), exact(part["sigma"]))}
    return {name: (exact(cost), exact(shop[name]["sigma"])) for name, cost in dimension["costs"].items()}


def figures(stack, picks):
    """Returns the cost, and both yields as percentages."""
    mean = mean_gap(stack["dimensions"])
    margins = [mean - exact(stack["clearance"]["min"]), exact(stack["clearance"]["max"]) - mean]
    variance = sum(sigma**2 for _, sigma in picks)
    normal = 50 * sum(math.erf(margin / math.sqrt(2 * variance)) for margin in margins)
    floor = 100 * max(0, 1 - variance / min(margins) ** 2) if min(margins) > 0 else 0
    return sum(cost for cost, _ in picks), normal, floor


def check_tolerance(dimension, shop, tolerance, process):
    if part := dimension.get("purchased"):
        plus, minus = (Decimal(str(part[key])) for key in ["plus", "minus"])
        assert tolerance == (f"±{plus}" if plus == minus else f"+{plus}/-{minus}")
    else:
        held = exact(tolerance.removeprefix("±"))
        assert held >= 3 * exact(shop[process]["sigma"]) and held >= exact(shop[process]["tightest"])


def check(stack):
    run = subprocess.run([os.environ["PROGRAM"], "-"], input=json.dumps(stack), capture_output=True, encoding="utf-8")
    assert run.stderr == "", run.stderr
    rows = {cells[0]: cells[1:] for cells in (re.split("  +", line) for line in run.stdout.splitlines())}
    shop = {process["name"]: process for process in stack["processes"]}
    menus = [menu(dimension, shop) for dimension in stack["dimensions"]]

    picks = []
    for dimension, choices in zip(stack["dimensions"], menus):
        _, tolerance, process, cost, _ = rows[dimension["name"]]
        check_tolerance(dimension, shop, tolerance, process)
        assert exact(cost) == choices[process][0]
        picks.append(choices[process])

    cost, normal, floor = figures(stack, picks)
    assert exact(rows["Total cost"][0]) == cost
    assert -1e-9 < normal - float(rows["Yield on a bell curve"][0][:-1]) < 1.0001e-5
    assert 0 <= floor - exact(rows["Floor for any distribution"][0][:-1]) < exact("0.00001")

    everything = (figures(stack, rival) for rival in itertools.product(*(m.values() for m in menus)))
    costs = [price for price, fits, _ in everything if fits >= stack["target_yield"]]
    if costs:
        assert run.returncode == 0 and "proved to be the cheapest" in run.stdout
        assert cost == min(costs) and normal >= stack["target_yield"]
    else:
        best = [min(sigma for _, sigma in choices.values()) for choices in menus]
        assert run.returncode == 1 and f"for the spread: d{best.index(max(best))}," in run.stdout
    return bool(costs)


rng = random.Random(1)
reached = 0
for _ in range(120):
    stack = random_stack(rng)
    try:
        reached += check(stack)
    except Exception:
        print(json.dumps(stack))
        raise
assert 30 < reached < 100, f"{reached} of the targets were in reach, so one outcome is hardly tested"
