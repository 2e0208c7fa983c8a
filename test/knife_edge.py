#!/usr/bin/env python3
"""Checks the verdicts on stacks that only just meet or miss their target, by 70-digit arithmetic.

The proofs assume that the planner's formula for the bell curve is right. This tries that where it
matters most, and with no floats.
"""
import collections
import math
import random
from decimal import Decimal, getcontext

from helpers import program
from helpers.cases import expect_kinds

getcontext().prec = 70
PI = Decimal("3.141592653589793238462643383279502884197169399375105820974944592307816")


def true_yield(margins, variance):
    """A percentage, by the Taylor series. Lengths are in millionths."""
    area = 0
    for margin in margins:
        z = margin / Decimal(variance).sqrt()
        term = total = z
        for n in range(1, 300):
            term *= z * z / (2 * n + 1)
            total += term
        area += total * (-z * z / 2).exp()
    return 100 * area / (2 * PI).sqrt()


def last_variance(margins, target):
    meets, misses = min(margins) ** 2 // 36, 4 * max(margins) ** 2
    while misses - meets > 1:
        middle = (meets + misses) // 2
        meets, misses = (middle, misses) if true_yield(margins, middle) >= target else (meets, middle)
    return meets


def report(margins, target, variance, costs):
    """The stack has exactly this variance if its shaft is turned, and far less if it's ground."""
    sigmas = []
    while variance:
        sigmas.append(math.isqrt(variance) / 1e6)
        variance -= math.isqrt(variance) ** 2
    sources = [{"costs": costs}] + [{"purchased": {"plus": 1, "minus": 1, "sigma": s}} for s in sigmas[1:]]
    stack = {
        "name": "edge",
        "clearance": {"min": -margins[0] / 1e6, "max": margins[1] / 1e6},
        "target_yield": float(target),
        "processes": [{"name": "turn", "sigma": sigmas[0]}, {"name": "grind", "sigma": 0.000001}],
        "dimensions": [{"name": f"d{i}", "nominal": 0, "effect": "opens", **s} for i, s in enumerate(sources)],
    }
    return program.run_good_file(stack).stdout


def standing(margins, target, variance):
    """What the planner makes of turning, both when it could grind instead and when it can't."""
    choice = report(margins, target, variance, {"turn": 1, "grind": 9})
    alone = report(margins, target, variance, {"turn": 1})
    if "TOO CLOSE TO CALL" in alone:
        assert " grind " in choice and "too close to call" in choice and "cheapest" not in choice
        return "too close"
    assert "proved to be the cheapest" in choice and (" grind " in choice) == ("OUT OF REACH" in alone)
    return "misses" if "OUT OF REACH" in alone else "meets"


rng = random.Random(1)
seen = collections.Counter()
billionth = Decimal("1e-9")
for target in map(Decimal, ["50.00001", "80", "99.73", "99.9999", "99.99999"]):
    for size in [10**5, 10**7, 10**9, 10**11]:
        margins = [rng.randint(size, 2 * size) for _ in range(2)]
        above, on, below = (last_variance(margins, target + by) for by in [billionth, 0, -billionth])
        assert standing(margins, target, above) == "meets", (margins, target)
        assert standing(margins, target, below + 1) == "misses", (margins, target)
        seen[standing(margins, target, on)] += 1

expect_kinds(seen, ["meets", "too close"], at_least=1)
