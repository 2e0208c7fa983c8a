"""Checks what a drawing_step does to a report, for the scripts that make random files."""
import json
import random
import re
import subprocess
from fractions import Fraction

from drawn_yields import WARNING, check_warnings

STEPS = [0.000001, 0.0001, 0.002, 0.005, 0.007, 0.01, 0.012345, 0.25, 1_000_000]


def cells_of(report):
    """Leaves out the warnings, which depend on the step."""
    return [re.split("  +", line) for line in re.sub(WARNING, "", report).splitlines()]


def check_with_step(command, text, plain):
    """Runs the file again with a step. `plain` is its run without one. Returns the kinds of case that it was."""
    file = json.loads(text, parse_float=Fraction)
    step = random.Random(text).choice(STEPS)
    stepped = json.dumps({**json.loads(text), "drawing_step": step})
    run = subprocess.run(command, input=stepped, capture_output=True, encoding="utf-8")
    assert (run.returncode, run.stderr) == (plain.returncode, ""), step

    held = {p["name"]: max(3 * p["sigma"], p.get("tightest", 0)) for p in file["processes"]}
    lines, rows, expected = run.stdout.splitlines(), cells_of(run.stdout), cells_of(plain.stdout)
    heading = next(at for at, row in enumerate(rows) if "Tolerance" in row)
    for at, dimension in enumerate(file["dimensions"], heading + 1):
        tolerance, process = rows[at][2:4]
        assert lines[at].index(process) == lines[heading].index("Process"), step
        if "costs" in dimension:
            assert re.fullmatch(r"±\d+(\.\d*[1-9])?", tolerance), step
            drawn, size = Fraction(tolerance[1:]), Fraction(str(step))
            assert drawn % size == 0 and drawn - size < held[process] <= drawn, step
            expected[at][2] = tolerance
    assert rows == expected, step

    kinds = {"a warning with no step": check_warnings(file, plain), "a warning with a step": check_warnings(file, run)}
    return [kind for kind, applies in kinds.items() if applies]
