"""Checks a report's warnings against the tolerances that it shows, for the scripts that make random files."""
import json
import math
import re
from fractions import Fraction

from .reports import heading_of, sections_of

WARNING = r"\nParts machined only to the tolerances shown would yield (\d+\.\d{5})%, so keep to the processes named\."


def rounded_up(length):
    return Fraction(math.ceil(length * 10**6), 10**6)


def drawn_sigma(dimension, report):
    if part := dimension.get("purchased"):
        return part.get("sigma", rounded_up(Fraction(part["plus"] + part["minus"], 6)))
    shown = re.search(rf"^{dimension['name']} +\S+ +±(\S+)", report, re.M)[1]
    return rounded_up(Fraction(shown) / 3)


def check_warnings(text, run):
    """Each gap of a plan ends with a warning just if parts made to the table would miss its target.

    Returns how many warnings there are.
    """
    file = json.loads(text, parse_float=Fraction)
    sigmas = {dimension["name"]: drawn_sigma(dimension, run.stdout) for dimension in file["dimensions"]}
    sections = sections_of(run.stdout)[1:-1] or [run.stdout]
    members = [gap["opens"] + gap["closes"] for gap in file["gaps"]] if "gaps" in file else [list(sigmas)]

    warnings = 0
    for section, names in zip(sections, members, strict=True):
        low, high, mean, target = heading_of(section)
        scale = math.sqrt(2 * sum(sigmas[name] ** 2 for name in names))
        fits = 50 * (math.erf((mean - low) / scale) + math.erf((high - mean) / scale)) if scale else 100
        if run.returncode == 0 and fits < target:
            warning = re.search(WARNING + r"\n\Z", section)
            assert warning, f"no warning that the tolerances shown yield {fits:.5f}%, for a target of {float(target)}%"
            assert -1e-9 < fits - float(warning[1]) < 1.0001e-5
            warnings += 1
    assert run.stdout.count("Parts machined") == warnings
    return warnings
