#!/usr/bin/env python3
"""Runs the built program on long stacks, and on the largest and smallest numbers that it takes."""
import math
import random

from helpers import program

SIGMAS = {"saw": 0.1, "mill": 0.03, "turn": 0.02, "bore": 0.008, "grind": 0.003}


def plan(sigmas, dimensions, half_width):
    stack = {
        "name": "large",
        "clearance": {"min": -half_width, "max": half_width},
        "target_yield": 99.73,
        "processes": [{"name": name, "sigma": sigma} for name, sigma in sigmas.items()],
        "dimensions": [
            {"name": f"d{i}", "effect": ["opens", "closes"][i % 2], **dimension}
            for i, dimension in enumerate(dimensions)
        ],
    }
    return program.run_good_file(stack).stdout


def long_stack(size):
    rng = random.Random(size)
    dimensions = [
        {"nominal": 10, "costs": {name: round(rng.uniform(1, 2) * 0.03 / sigma, 2) for name, sigma in SIGMAS.items()}}
        for _ in range(size)
    ]
    return plan(SIGMAS, dimensions, round(0.04 * math.sqrt(size), 6))


def hard_stack(size):
    """Each saving is in proportion to its variance, so hardly any partial plan beats another."""
    rng = random.Random(size)
    steps = [rng.randint(10_000, 30_000) for _ in range(size)]
    sigmas = {"fine": 0.000001} | {f"p{i}": step / 1e6 for i, step in enumerate(steps)}
    dimensions = [{"nominal": 10, "costs": {"fine": (step**2 - 1) / 100, f"p{i}": 0}} for i, step in enumerate(steps)]
    return plan(sigmas, dimensions, round(0.045 * math.sqrt(size), 6))


assert "proved to be the cheapest" in long_stack(500)
assert "a cheaper one may exist" in hard_stack(60)

huge = [{"nominal": 1_000_000, "costs": {"rough": 0, "fine": 1_000_000_000}}] * 100
assert "100000000000.00" in plan({"rough": 1_000_000, "fine": 0.000001}, huge, 1_000_000)
assert "100000000000.00" in plan({"rough": 1_000_000, "fine": 0.000001}, huge, 0.00003)
assert "OUT OF REACH" in plan({"rough": 1_000_000, "fine": 1_000_000}, huge[1:], 1_000_000)

# Only parts that don't vary can meet the narrowest clearance.
blocks = [{"nominal": 1_000_000, "purchased": {"plus": 0, "minus": 0, "sigma": 0, "cost": 1_000_000_000}}] * 100
assert "proved to be the cheapest" in (report := plan({}, blocks, 0.000001)) and "100000000000.00" in report
