#!/usr/bin/env python3
"""Spoils each field of each gap and dimension in the samples, and checks whose name the refusal gives."""
import json
import pathlib
import random

from helpers import program

SAMPLES = pathlib.Path(__file__).parent.parent / "samples"


class Fields(list):
    """An object's names and values, in pairs, so that a name can be repeated."""


def written(value):
    if isinstance(value, Fields):
        return "{" + ", ".join(f"{json.dumps(name)}: {written(inner)}" for name, inner in value) + "}"
    return "[" + ", ".join(map(written, value)) + "]" if isinstance(value, list) else json.dumps(value)


def places(fields):
    """Yields each field at any depth, as its object and its position there."""
    for at, (_, value) in enumerate(fields):
        yield fields, at
        if isinstance(value, Fields):
            yield from places(value)


def repeat(fields, at):
    name, value = fields[at]
    fields.append((name, "second" if name == "name" else value))


def mistype(fields, at):
    fields[at] = (fields[at][0], True)


def add_unknown(fields, at):
    fields.insert(at, ("gaps[0].x", True))


def check(rng, sample, kind, index, place, spoil):
    file = json.loads(sample, object_pairs_hook=Fields)
    entries = dict(file)[kind + "s"]
    entry = entries[index]
    if rng.random() < 0.5:
        entry.append(entry.pop(0))  # The name then comes after the fault.
        place -= 1
    spoil(*list(places(entry))[place])
    name = next(value for field, value in entry if field == "name")

    # A later repeat mustn't matter, even if it's of the whole list.
    later = rng.choice([None, "field", "list"])
    if later == "field":
        repeat(entries[-1], 1)
    if later == "list":
        file.append(("dimensions", dict(file)["dimensions"][::-1]))

    run = program.run(written(file))
    owner = f'the {kind} "{name}" can\'t be read: ' if isinstance(name, str) else ""
    assert (run.returncode, run.stdout, run.stderr.count("\n")) == (2, "", 1), written(file)
    assert run.stderr.startswith(f'tolplan: {owner}"{kind}s[{index}]'), f"{name} isn't named in {run.stderr}"


rng = random.Random(1)
for sample in [(SAMPLES / name).read_text() for name in ["gearbox.json", "gearbox_gaps.json"]]:
    lists = dict(json.loads(sample, object_pairs_hook=Fields))
    for kind in ["dimension", "gap"]:
        for index, entry in enumerate(lists.get(kind + "s", [])):
            for place, _ in enumerate(places(entry)):
                for spoil in [repeat, mistype, add_unknown]:
                    check(rng, sample, kind, index, place, spoil)
