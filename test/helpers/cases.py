"""Checks many random cases, and that every kind of case was among them."""
import collections
from concurrent.futures import ThreadPoolExecutor


def check_all(check, cases, describe=lambda *case: case):
    """Calls `check` with each case's arguments, and counts the cases of each kind.

    `check` returns a dict that says, for each kind, whether the case turned out to be one. If a case
    fails, what `describe` makes of it is printed.
    """
    with ThreadPoolExecutor(4) as pool:
        outcomes = [(case, pool.submit(check, *case)) for case in cases]

    seen = collections.Counter()
    for case, outcome in outcomes:
        if outcome.exception():
            print(describe(*case))
        seen.update(kind for kind, applies in outcome.result().items() if applies)
    return seen


def expect_kinds(seen, kinds, at_least):
    assert seen.keys() <= set(kinds), f"some kind of case isn't expected: {seen}"
    rare = {kind: seen[kind] for kind in kinds if seen[kind] < at_least}
    assert not rare, f"some kind of case is hardly tested: {rare}"
