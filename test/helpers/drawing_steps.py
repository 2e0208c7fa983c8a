"""Checks what a drawing_step does to a report, for the scripts that make random files."""
import json
import random
import re
from fractions import Fraction

from . import program
from .drawn_yields import WARNING
from .reports import rows_of

STEPS = [0.000001, 0.0001, 0.002, 0.005, 0.007, 0.01, 0.012345, 0.25, 1_000_000]


def cells_of(report):
    """Leaves out the warnings, which depend on the step."""
    return rows_of(re.sub(WARNING, "", report))


def run_with_step(text, proof_limit):
    """Returns a step, which is always the same for the same file, and the file's run with it."""
    step = random.Random(text).choice(STEPS)
    return step, program.run_good_file({**json.loads(text), "drawing_step": step}, proof_limit)


def check_step(text, step, plain, stepped):
    """The step rounds each machined tolerance up. Apart from warnings, the two runs are otherwise the same."""
    file = json.loads(text, parse_float=Fraction)
    assert stepped.returncode == plain.returncode, step

    held = {p["name"]: max(3 * p["sigma"], p.get("tightest", 0)) for p in file["processes"]}
    lines, rows, expected = stepped.stdout.splitlines(), cells_of(stepped.stdout), cells_of(plain.stdout)
    heading = next(at for at, row in enumerate(rows) if "Tolerance" in row)
    for at, dimension in enumerate(file["dimensions"], heading + 1):
        tolerance, process = rows[at][2:4]
        assert lines[at].index(process) == lines[heading].index("Process"), step
        if "costs" in dimension:
            assert re.fullmatch(r"±\d+(\.\d*[1-9])?", tolerance), step
            drawn, size = Fraction(tolerance[1:]), Fraction(str(step))
            assert drawn % size == 0 and drawn - size < held[process] <= drawn, step
            expected[at][2] = tolerance
    assert rows == expected, step
