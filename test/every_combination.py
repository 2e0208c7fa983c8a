#!/usr/bin/env python3
"""Checks the built program's printed reports against trying every combination, on random stacks.

This goes from the file to the printed page, so it covers what lies outside the claims: the fields'
names and defaults, the bell curve itself, and how numbers and tables are written.
"""
import itertools
import json
import math
import random
import re
from decimal import Decimal
from fractions import Fraction

from helpers import program
from helpers.cases import check_all, expect_kinds
from helpers.drawing_steps import check_step, run_with_step
from helpers.drawn_yields import check_warnings
from helpers.reports import advised_shift, checked_yields, heading_of, rows_by_name

KINDS = [
    "cheapest",
    "cheapest within a low limit",
    "not proved",
    "out of reach",
    "a part with no sigma",
    "a floor that meets the target on a guess",
    "a part with no cost",
    "a part with one zero side",
    "a sigma of 0 among others",
    "no spread at all",
    "an average gap on a limit",
    "a warning with no step",
    "a warning with a step",
]


def exact(number):
    return Fraction(str(number))


def random_stack(rng):
    processes = [
        {"name": f"p{i}", "sigma": rng.randint(1, 30) / 1000, "tightest": rng.randint(0, 60) / 1000}
        for i in range(5)
    ]
    dimensions = []
    for i in range(rng.randint(1, 6)):
        dimension = {"name": f"d{i}", "nominal": rng.randint(0, 9999) / 100}
        dimension["effect"] = rng.choice(["opens", "closes"])
        if rng.random() < 0.3:
            plus, minus = rng.randint(1, 60), rng.randint(1, 60)
            sigma = rng.randint(1, min(20, (plus + minus) // 2))
            dimension["purchased"] = {"plus": plus / 1000, "minus": minus / 1000, "sigma": sigma / 1000, "cost": 1.25}
        else:
            offered = rng.sample(processes, rng.randint(1, 4))
            dimension["costs"] = {p["name"]: (rng.randint(0, 300) + int(5 / p["sigma"])) / 100 for p in offered}
        dimensions.append(dimension)

    mean = float(mean_gap(dimensions))
    low = round(mean - rng.uniform(-0.01, 0.2), 4)
    high = round(mean + rng.uniform(0.05, 0.2), 4)
    return {
        "name": "random",
        "clearance": {"min": low, "max": high},
        "target_yield": rng.choice([80, 99, 99.73]),
        "processes": processes,
        "dimensions": dimensions,
    }


def odd_stack(rng):
    """A random stack with some figures left out, wide or at their least, and perhaps its average gap on a limit."""
    stack = random_stack(rng)
    all_perfect = rng.random() < 0.1
    for process in stack["processes"]:
        if rng.random() < 0.2:
            process["sigma"] = 0.000001
        if rng.random() < 0.3:
            del process["tightest"]
        elif rng.random() < 0.3:
            process["tightest"] = rng.randint(100_000, 400_000) / 1e6
    for dimension in stack["dimensions"]:
        if all_perfect or rng.random() < 0.1:
            dimension.pop("costs", None)
            dimension["purchased"] = {"plus": 0, "minus": 0, "sigma": 0, "cost": 1.25}
    for part in purchased_parts(stack):
        for key in ["plus", "minus"]:
            if rng.random() < 0.25:
                part[key] = 0
        part["sigma"] = min(part["sigma"], float((exact(part["plus"]) + exact(part["minus"])) / 2))
        for key in ["sigma", "cost"]:
            if rng.random() < 0.4:
                del part[key]
    if rng.random() < 0.15:
        mean = mean_gap(stack["dimensions"])
        low = mean - rng.choice([0, exact("0.2")])
        stack["clearance"] = {"min": float(low), "max": float(low + exact("0.2"))}
    return stack


def purchased_parts(stack):
    return [dimension["purchased"] for dimension in stack["dimensions"] if "purchased" in dimension]


def mean_gap(dimensions):
    total = 0
    for dimension in dimensions:
        part = dimension.get("purchased", {"plus": 0, "minus": 0})
        size = exact(dimension["nominal"]) + (exact(part["plus"]) - exact(part["minus"])) / 2
        total += size if dimension["effect"] == "opens" else -size
    return total


def margins_of(stack):
    mean = mean_gap(stack["dimensions"])
    return [mean - exact(stack["clearance"]["min"]), exact(stack["clearance"]["max"]) - mean]


def menu(dimension, shop):
    """Maps each way of getting the dimension to its cost and sigma."""
    if part := dimension.get("purchased"):
        cost = exact(part.get("cost", 0))
        if "sigma" in part:
            return {"purchased": (cost, exact(part["sigma"]))}
        sixth = (exact(part["plus"]) + exact(part["minus"])) / 6
        return {"purchased*": (cost, Fraction(math.ceil(sixth * 10**6), 10**6))}
    return {name: (exact(cost), exact(shop[name]["sigma"])) for name, cost in dimension["costs"].items()}


def figures(margins, picks):
    """Returns the cost, and both yields as percentages."""
    variance = sum(sigma**2 for _, sigma in picks)
    if variance == 0:
        normal = floor = 100 if min(margins) >= 0 else 0
    else:
        normal = 50 * sum(math.erf(margin / math.sqrt(2 * variance)) for margin in margins)
        floor = 100 * max(0, 1 - variance / min(margins) ** 2) if min(margins) > 0 else 0
    return sum(cost for cost, _ in picks), normal, floor


def check_tolerance(dimension, shop, tolerance, process):
    if part := dimension.get("purchased"):
        plus, minus = (Decimal(str(part[key])) for key in ["plus", "minus"])
        assert tolerance == (f"±{plus}" if plus == minus else f"+{plus}/-{minus}")
    else:
        held = exact(tolerance.removeprefix("±"))
        assert held == max(3 * exact(shop[process]["sigma"]), exact(shop[process].get("tightest", 0)))


def check_table(stack, menus, rows):
    """Returns the cost and sigma of what each row calls for."""
    shop = {process["name"]: process for process in stack["processes"]}
    picks, shares = [], []
    for dimension, choices in zip(stack["dimensions"], menus):
        nominal, tolerance, process, cost, share = rows[dimension["name"]]
        check_tolerance(dimension, shop, tolerance, process)
        assert exact(nominal) == exact(dimension["nominal"]) and exact(cost) == choices[process][0]
        picks.append(choices[process])
        shares.append(share)

    variance = sum(sigma**2 for _, sigma in picks)
    for share, (_, sigma) in zip(shares, picks):
        assert abs(exact(share[:-1]) - 100 * sigma**2 / variance) <= exact("0.05") if variance else share == "-"
    return picks


def check_totals(stack, report, rows, cost, normal, floor):
    shown_normal, shown_floor = checked_yields(report)
    assert exact(rows["Total cost"][0]) == cost
    assert -1e-9 < normal - float(shown_normal) < 1.0001e-5
    assert 0 <= floor - shown_floor < exact("0.00001")

    target = exact(stack["target_yield"])
    assert exact(re.search(r"(\S+) points of the yield", report)[1]) == shown_normal - shown_floor
    is_guess = any("sigma" not in part and part["plus"] + part["minus"] > 0 for part in purchased_parts(stack))
    assert ("is met even without it" in report) == (floor >= target and not is_guess)
    assert ("isn't assured until the sigmas marked * are measured." in report) == (floor >= target and is_guess)
    assert ("isn't assured." in report) == (floor < target <= shown_normal)


def check_shortfall(margins, menus, picks, report):
    best = [min(sigma for _, sigma in choices.values()) for choices in menus]
    assert [sigma for _, sigma in picks] == best
    assert re.findall(r"for the spread: (\w+),", report) == ([f"d{best.index(max(best))}"] if any(best) else [])
    assert ("isn't inside the clearance" in report) == (min(margins) <= 0)

    shift = advised_shift(report)
    assert margins[0] + shift == margins[1] - shift


def check(stack, proof_limit):
    """Says which kinds of case the stack turned out to be."""
    file = json.dumps(stack)
    run = program.run_good_file(file, proof_limit)
    step, stepped = run_with_step(file, proof_limit)
    check_step(file, step, run, stepped)
    warnings, warnings_with_step = check_warnings(file, run), check_warnings(file, stepped)

    report = run.stdout
    rows = rows_by_name(report)
    shop = {process["name"]: process for process in stack["processes"]}
    menus = [menu(dimension, shop) for dimension in stack["dimensions"]]
    margins = margins_of(stack)
    parts = purchased_parts(stack)

    given = [stack["clearance"]["min"], stack["clearance"]["max"], mean_gap(stack["dimensions"]), stack["target_yield"]]
    assert list(heading_of(report)) == [exact(number) for number in given]
    assert ("* No sigma was given" in report) == any("sigma" not in part for part in parts)

    picks = check_table(stack, menus, rows)
    cost, normal, floor = figures(margins, picks)
    check_totals(stack, report, rows, cost, normal, floor)

    everything = (figures(margins, rival) for rival in itertools.product(*(m.values() for m in menus)))
    costs = [price for price, fits, _ in everything if fits >= stack["target_yield"]]
    assert ("OUT OF REACH" in report) == (not costs) and run.returncode == (0 if costs else 1)
    if not costs:
        verdict = "out of reach"
        assert "cheapest" not in report
        check_shortfall(margins, menus, picks, report)
    elif proof_limit is not None and "a cheaper one may exist" in report:
        verdict = "not proved"
        assert "cheapest" not in report and normal >= stack["target_yield"]
    else:
        verdict = "cheapest"
        assert "proved to be the cheapest" in report
        assert cost == min(costs) and normal >= stack["target_yield"]

    return {
        verdict: True,
        "cheapest within a low limit": verdict == "cheapest" and proof_limit is not None,
        "a part with no sigma": any("sigma" not in part for part in parts),
        "a floor that meets the target on a guess": "are measured" in report,
        "a part with no cost": any("cost" not in part for part in parts),
        "a part with one zero side": any((part["plus"] == 0) != (part["minus"] == 0) for part in parts),
        "a sigma of 0 among others": any(s == 0 for _, s in picks) and any(s > 0 for _, s in picks),
        "no spread at all": all(sigma == 0 for _, sigma in picks),
        "an average gap on a limit": min(margins) == 0,
        "a warning with no step": warnings > 0,
        "a warning with a step": warnings_with_step > 0,
    }


def describe(stack, proof_limit):
    return f"With a proof limit of {proof_limit}: {json.dumps(stack)}"


rng = random.Random(1)
reached = check_all(check, [(random_stack(rng), None) for _ in range(120)], describe)["cheapest"]
assert 30 < reached < 100, f"{reached} of the targets were in reach, so one outcome is hardly tested"

cases = [(odd_stack(rng), rng.choice([None, rng.randint(0, 12)])) for _ in range(280)]
expect_kinds(check_all(check, cases, describe), KINDS, at_least=15)
