#!/usr/bin/env python3
"""Checks which sigmas the built program refuses, on random stacks whose sigmas are near or far beyond their limits.

Lengths are in millionths here, so that the model is exact.
"""
import random
import re
from decimal import Decimal

from helpers import program
from helpers.cases import check_all, expect_kinds

LONGEST = 10**12
KINDS = [
    "accepted",
    "a process",
    "several processes",
    "both",
    "several parts",
    "a part that's offered 0 numbers",
    "a part that's offered 1 numbers",
    "a part that's offered 2 numbers",
]


def far_sigma(rng):
    """One that nothing can have, up to the ends of what a length can hold."""
    return rng.choice([-1, -rng.randint(2, LONGEST), -(2**63), LONGEST + 1, 2**63 - 1])


def random_part(rng):
    plus, minus = (rng.choice([0, 0, 0, 1, 1, 2, rng.randint(3, LONGEST), LONGEST]) for _ in range(2))
    half = (plus + minus) // 2
    sigma = rng.choice([None, 0, 1, rng.randint(0, half), half, half, half + 1, far_sigma(rng)])
    return {"plus": plus, "minus": minus} | ({} if sigma is None else {"sigma": sigma})


def random_stack(rng):
    """Returns the processes and the purchased parts, by name."""
    names = rng.sample("abcdefgh", 6)
    processes = {
        name: {"sigma": rng.choice([0, far_sigma(rng)] + [1, 2, LONGEST] * 3)} | rng.choice([{}, {"tightest": 90_000}])
        for name in names[:3]
    }
    return processes, {name: random_part(rng) for name in names[3 : rng.randint(4, 6)]}


def is_possible(part):
    if "sigma" not in part:
        return True
    band = part["plus"] + part["minus"]
    return not (part["sigma"] < 0 or 2 * part["sigma"] > band or (part["sigma"] == 0 and band != 0))


def run(processes, parts):
    """The shaft can be made by the first two processes, and nothing uses the third."""

    def lengths(figures):
        """Those that are too long for a float go in quotes."""
        return {key: n / 1e6 if abs(n) < 10**15 else str(Decimal(n) / 10**6) for key, n in figures.items()}

    sources = {"shaft": {"costs": {name: 1 for name in list(processes)[:2]}}}
    sources |= {name: {"purchased": lengths(part)} for name, part in parts.items()}
    stack = {
        "name": "sigmas",
        "clearance": {"min": -1, "max": 1},
        "target_yield": 99,
        "processes": [{"name": name, **lengths(process)} for name, process in processes.items()],
        "dimensions": [{"name": name, "nominal": 0, "effect": "opens", **source} for name, source in sources.items()],
    }
    return program.run(stack)


def check_advice(part, advice):
    """The sigmas that a refusal offers are all the possible ones, and no others."""
    assert "left out" in advice
    ends = [int(Decimal(number) * 10**6) for number in re.findall(r"[\d.]+", advice)]
    half = (part["plus"] + part["minus"]) // 2
    for sigma in [-1, 0, 1, 2, half, half + 1]:
        assert is_possible(part | {"sigma": sigma}) == (bool(ends) and ends[0] <= sigma <= ends[-1])
    return f"a part that's offered {len(ends)} numbers"


def check(processes, parts):
    """Says which kinds of case the stack turned out to be."""
    bad_processes = [name for name, process in processes.items() if not 0 < process["sigma"] <= LONGEST]
    bad_parts = [name for name, part in parts.items() if not is_possible(part)]
    result = run(processes, parts)
    if not bad_processes and not bad_parts:
        assert result.returncode in (0, 1) and result.stderr == "" and "Total cost" in result.stdout
        return {"accepted": True}

    assert result.returncode == 2 and result.stdout == "", "an impossible sigma is believed"
    [line] = result.stderr.splitlines()
    assert "sigma" in line and re.findall(r'"(.*)"', line) == (bad_processes + bad_parts)[:1], line
    advice = line.rpartition(": ")[2]
    if bad_processes:
        assert "at least 0.000001" in advice
        assert "at most 1000000" in advice or processes[bad_processes[0]]["sigma"] == 0
        return {"a process": True, "several processes": len(bad_processes) > 1, "both": bool(bad_parts)}
    return {check_advice(parts[bad_parts[0]], advice): True, "several parts": len(bad_parts) > 1}


rng = random.Random(1)
expect_kinds(check_all(check, [random_stack(rng) for _ in range(500)]), KINDS, at_least=10)
