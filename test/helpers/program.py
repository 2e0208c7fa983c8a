"""Runs the built program, which `stet test --scripts` names in $PROGRAM."""
import json
import os
import subprocess


def run(file, proof_limit=None, seconds=None):
    """`file` is JSON text, or a value to write as JSON."""
    text = file if isinstance(file, str) else json.dumps(file)
    options = [] if proof_limit is None else ["--proof-limit", str(proof_limit)]
    command = [os.environ["PROGRAM"], *options, "-"]
    return subprocess.run(command, input=text, capture_output=True, encoding="utf-8", timeout=seconds)


def run_good_file(file, proof_limit=None, seconds=None):
    """The same, for a file that has to get no complaint."""
    result = run(file, proof_limit, seconds)
    assert result.stderr == "", result.stderr
    return result
