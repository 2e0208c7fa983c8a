#!/usr/bin/env python3
"""Checks the built program's reports on random files with gaps against trying every combination.

The model is written from the rules, and goes from the file to the printed page. Lengths are in
thousandths here, and costs in cents.
"""
import collections
import itertools
import json
import math
import random
import re
from fractions import Fraction

from helpers import program
from helpers.cases import check_all, expect_kinds
from helpers.drawing_steps import check_step, run_with_step
from helpers.drawn_yields import check_warnings
from helpers.reports import advised_shift, checked_yields, heading_of, rows_by_name, rows_of, sections_of

# No process here has a `tightest`, so a warning with no step is never expected.
KINDS = [
    "cheapest",
    "cheapest within a low limit",
    "not proved",
    "out of reach",
    "some gaps in reach",
    "a warning with a step",
]

Dimension = collections.namedtuple("Dimension", "name nominal part menu")  # A menu has (cost, sigma) by process.
Gap = collections.namedtuple("Gap", "name low high target signs")  # A sign is 1 to open, by position.


def random_dimension(rng, name, shop):
    nominal = rng.randint(0, 99_999)
    if rng.random() < 0.25:
        plus, minus = (rng.choice([0, 2 * rng.randint(1, 30)]) for _ in range(2))
        sigma = rng.randint(min(1, plus + minus), (plus + minus) // 2)
        return Dimension(name, nominal, (plus, minus), {"purchased": (125, sigma)})
    offered = rng.sample(sorted(shop), rng.randint(1, 4))
    return Dimension(name, nominal, None, {p: (rng.randint(0, 3) * 50 + 3000 // shop[p], shop[p]) for p in offered})


def mean_of(signs, dimensions):
    sizes = [d.nominal + ((d.part[0] - d.part[1]) // 2 if d.part else 0) for d in dimensions]
    return sum(sign * sizes[at] for at, sign in signs.items())


def random_assembly(rng):
    shop = {f"p{i}": rng.randint(1, 30) for i in range(5)}
    dimensions = [random_dimension(rng, f"d{i}", shop) for i in range(rng.randint(1, 8))]
    everyone = range(len(dimensions))
    members = [rng.sample(everyone, rng.randint(1, min(5, len(dimensions)))) for _ in range(rng.randint(1, 4))]
    for at in set(everyone).difference(*members):
        rng.choice(members).append(at)

    gaps = []
    for i, listed in enumerate(members):
        signs = {at: rng.choice([1, -1]) for at in listed}
        mean = mean_of(signs, dimensions)
        spread = math.hypot(*(rng.choice(list(dimensions[at].menu.values()))[1] for at in listed))
        below, above = (1 + int(spread * rng.uniform(2, 4)) for _ in range(2))
        below = rng.choice([below] * 12 + [above] * 6 + [0, 1 - above])
        gaps.append(Gap(f"g{i}", mean - below, mean + above, rng.choice([80, 99, 99.73]), signs))
    return shop, dimensions, gaps


def file_of(shop, dimensions, gaps):
    def source(d):
        if not d.part:
            return {"costs": {p: cost / 100 for p, (cost, _) in d.menu.items()}}
        cost, sigma = d.menu["purchased"]
        return {"purchased": {"plus": d.part[0] / 1000, "minus": d.part[1] / 1000, "sigma": sigma / 1000, "cost": cost / 100}}

    def entry(gap):
        sides = {side: [f"d{at}" for at, s in gap.signs.items() if s == sign] for side, sign in [("opens", 1), ("closes", -1)]}
        target = {} if gap.target == 99 else {"target_yield": gap.target}
        return {"name": gap.name, "clearance": {"min": gap.low / 1000, "max": gap.high / 1000}, **sides, **target}

    return json.dumps({
        "name": "random",
        "target_yield": 99,
        "processes": [{"name": name, "sigma": sigma / 1000} for name, sigma in shop.items()],
        "dimensions": [{"name": d.name, "nominal": d.nominal / 1000, **source(d)} for d in dimensions],
        "gaps": [entry(gap) for gap in gaps],
    })


def margins_of(gap, dimensions):
    mean = mean_of(gap.signs, dimensions)
    return mean - gap.low, gap.high - mean


def yields_of(gap, margins, picks):
    variance = sum(picks[at][1] ** 2 for at in gap.signs)
    if variance == 0:
        return (100, 100) if min(margins) >= 0 else (0, 0)
    normal = 50 * sum(math.erf(margin / math.sqrt(2 * variance)) for margin in margins)
    return normal, 100 * max(0, 1 - Fraction(variance, min(margins) ** 2)) if min(margins) > 0 else 0


def check_advice(text, gap, gaps, dimensions, margins, picks):
    widest = max(sorted(gap.signs), key=lambda at: picks[at][1])
    assert re.findall(r"for the spread: (\w+),", text) == [f"d{widest}"] * (picks[widest][1] > 0)
    assert ("isn't inside the clearance" in text) == (min(margins) <= 0)

    shift = 1000 * advised_shift(text)
    assert margins[0] + shift == margins[1] - shift
    own = [at for at in sorted(gap.signs) if not dimensions[at].part and sum(at in g.signs for g in gaps) == 1]
    listed = ", ".join(f"d{at}" for at in own) or "none"
    advice = f"would center it.\nMachined dimensions that are in no other gap: {listed}.\n\n"
    assert advice in text if shift else "Machined" not in text and "center it" not in text


def check_section(text, gap, dimensions, margins, picks):
    """Returns the gap's printed yields."""
    heading = heading_of(text)
    assert [1000 * length for length in heading[:3]] == [gap.low, gap.high, gap.low + margins[0]]
    assert float(heading.target) == gap.target

    rows = [row for row in rows_of(text) if re.fullmatch(r"d\d", row[0])]
    assert [row[:2] for row in rows] == [[f"d{at}", "opens" if s > 0 else "closes"] for at, s in sorted(gap.signs.items())]
    variances = [picks[at][1] ** 2 for at in sorted(gap.signs)]
    for (_, _, share), variance in zip(rows, variances):
        assert abs(float(share[:-1]) - 100 * variance / sum(variances)) < 0.0501 if any(variances) else share == "-"

    normal, floor = yields_of(gap, margins, picks)
    shown = checked_yields(text)
    assert -1e-9 < normal - float(shown[0]) < 1.0001e-5 and 0 <= floor - shown[1] < Fraction("0.00001")
    assert ("is met even without it" in text) == (floor >= gap.target)
    return shown


def check(assembly, proof_limit):
    """Says which kinds of case the assembly turned out to be."""
    _, dimensions, gaps = assembly
    file = file_of(*assembly)
    run = program.run_good_file(file, proof_limit)
    step, stepped = run_with_step(file, proof_limit)
    check_step(file, step, run, stepped)
    warnings, warnings_with_step = check_warnings(file, run), check_warnings(file, stepped)

    top, *sections, overall = sections_of(run.stdout)

    rows = rows_by_name(top)
    picks = [d.menu[rows[d.name][2]] for d in dimensions]
    cost = sum(price for price, _ in picks)
    assert [100 * Fraction(rows[d.name][3]) for d in dimensions] == [price for price, _ in picks]
    assert 100 * Fraction(rows["Total cost"][0]) == cost

    margins = [margins_of(gap, dimensions) for gap in gaps]
    rivals = list(itertools.product(*(d.menu.values() for d in dimensions)))
    meets = [[yields_of(gap, room, rival)[0] >= gap.target for rival in rivals] for gap, room in zip(gaps, margins)]
    costs = [sum(price for price, _ in rival) for rival, *met in zip(rivals, *meets) if all(met)]

    shown = []
    for i, (gap, room, text, met) in enumerate(zip(gaps, margins, sections, meets, strict=True)):
        assert text.startswith(f"Gap {i + 1} of {len(gaps)}: {gap.name}\n")
        shown.append(check_section(text, gap, dimensions, room, picks))
        assert ("THIS GAP'S TARGET IS OUT OF REACH." in text) == (not any(met)) == (float(shown[i][0]) < gap.target)
        if not any(met):
            check_advice(text, gap, gaps, dimensions, room, picks)
    assert checked_yields(overall) == [max(0, 100 - sum(100 - own for own in figures)) for figures in zip(*shown)]

    assert ("THE TARGET IS OUT OF REACH" in top) == (not costs) and run.returncode == (0 if costs else 1)
    if not costs:
        verdict = "out of reach"
        assert [sigma for _, sigma in picks] == [min(sigma for _, sigma in d.menu.values()) for d in dimensions]
    elif proof_limit is not None and "a cheaper one may exist" in top:
        verdict = "not proved"
        assert "cheapest" not in run.stdout
    else:
        verdict = "cheapest"
        assert "proved to be the cheapest" in top and cost == min(costs)

    return {
        verdict: True,
        "cheapest within a low limit": verdict == "cheapest" and proof_limit is not None,
        "some gaps in reach": verdict == "out of reach" and any(map(any, meets)),
        "a warning with no step": warnings > 0,
        "a warning with a step": warnings_with_step > 0,
    }


def describe(assembly, proof_limit):
    return f"With a proof limit of {proof_limit}: {file_of(*assembly)}"


rng = random.Random(1)
cases = [(random_assembly(rng), rng.choice([None, None, rng.randint(0, 60)])) for _ in range(400)]
expect_kinds(check_all(check, cases, describe), KINDS, at_least=15)
