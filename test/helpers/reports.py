"""Reads the parts of a printed report. Numbers come back as exact fractions."""
import collections
import math
import re
from fractions import Fraction

Heading = collections.namedtuple("Heading", "low high mean target")


def heading_of(text):
    found = re.search(r"Clearance (\S+) to (\S+) mm, average gap (\S+) mm, target yield (\S+)%", text)
    return Heading(*map(Fraction, found.groups()))


def sections_of(report):
    """Splits a report on gaps into its top, each gap's section, and the yields for all gaps at once."""
    return re.split(r"\n(?=Gap \d|All gaps at once)", report)


def rows_of(text):
    """Splits each line into its cells."""
    return [re.split("  +", line) for line in text.splitlines()]


def rows_by_name(text):
    return {name: cells for name, *cells in rows_of(text)}


def checked_yields(text):
    """Returns the bell curve's percentage and the floor's, having checked the misfits that are beside them."""
    rows = [row for row in rows_of(text) if "in a million" in row[-1]]
    assert [row[0] for row in rows] == ["Yield on a bell curve", "Floor for any distribution"]
    percentages = [Fraction(row[1][:-1]) for row in rows]
    for (_, shown, misfits), percent in zip(rows, percentages):
        assert shown.endswith("%")
        assert re.match(f"(about|at most) {math.ceil((100 - percent) * 10_000):,} in a million", misfits)
    return percentages


def advised_shift(text):
    """Returns how much wider the advice on centering would make the gap, which is 0 if there's none."""
    advice = re.search(r"(widen|narrow) the gap by (\S+) mm would center it", text)
    return Fraction(advice[2]) * (1 if advice[1] == "widen" else -1) if advice else 0
