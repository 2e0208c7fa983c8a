#!/usr/bin/env python3
"""Runs the built program on large files with gaps, and on the largest numbers that it takes."""
import math
import random

from helpers import program

SIGMAS = {"mill": 0.025, "turn": 0.02, "fine turn": 0.01, "jig bore": 0.008, "grind": 0.003}


def varied_costs(rng):
    offered = sorted(rng.sample(list(SIGMAS), 4), key=SIGMAS.get, reverse=True)
    cost = rng.uniform(1, 5)
    return {name: round(cost := cost * rng.uniform(1.2, 1.8), 2) for name in offered}


def equal_costs(_):
    return {"mill": 1, "turn": 2, "fine turn": 4, "grind": 8}


def close_costs(rng):
    """Each saving is nearly in proportion to its variance, so few partial plans can be ruled out."""
    return {name: round(8 - 1e4 * SIGMAS[name] ** 2 + rng.uniform(0, 0.1), 2) for name in rng.sample(list(SIGMAS), 4)}


def plan(sigmas, costs, gaps, seconds):
    """Each gap is its dimensions' positions, and half the width of its clearance."""
    assembly = {
        "name": "large",
        "target_yield": 99.73,
        "processes": [{"name": name, "sigma": sigma} for name, sigma in sigmas.items()],
        "dimensions": [{"name": f"d{i}", "nominal": 0, "costs": menu} for i, menu in enumerate(costs)],
        "gaps": [
            {"name": f"g{i}", "clearance": {"min": -margin, "max": margin}, "opens": [f"d{at}" for at in members]}
            for i, (members, margin) in enumerate(gaps)
        ],
    }
    return program.run_good_file(assembly, seconds=seconds).stdout


def random_plan(size, gap_count, gap_size, costs, seconds, seed=1):
    rng = random.Random(seed)
    members = [set(rng.sample(range(size), gap_size)) for _ in range(gap_count)]
    for at in set(range(size)).difference(*members):
        rng.choice(members).add(at)
    gaps = [(sorted(each), round(rng.uniform(0.035, 0.05) * math.sqrt(len(each)), 4)) for each in members]
    return plan(SIGMAS, [costs(rng) for _ in range(size)], gaps, seconds)


for costs in [varied_costs, equal_costs, close_costs]:
    for gap_size in [4, 7, 10, 13, 16]:
        for seed in range(3):
            assert "proved to be the cheapest" in random_plan(16, 5, gap_size, costs, 10, seed), (costs, gap_size, seed)

# The first runs out of partial plans in the search itself, and the second in working out its bounds.
assert "This plan meets every target" in random_plan(200, 20, 25, varied_costs, 60)
assert "This plan meets every target" in random_plan(200, 20, 150, close_costs, 60)

huge = [{"rough": 0, "fine": 1_000_000_000}] * 100
for margin in [1_000_000, 0.00003]:
    report = plan({"rough": 1_000_000, "fine": 0.000001}, huge, [(range(70), margin), (range(30, 100), margin)], 60)
    assert "proved to be the cheapest" in report and "Total cost  100000000000.00" in report
assert "OUT OF REACH" in plan({"rough": 1_000_000, "fine": 1_000_000}, huge, [(range(100), 1_000_000)] * 2, 60)
