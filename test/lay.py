"""The largest lay, 999 layers of 99 stacks of 99 parts, for the scripts that run $PROGRAM on it.

The tickets are judged here from where the flaws were put, with none of the program's own code.
"""

import json
import os
import pathlib
import subprocess
import sys
from collections import Counter
from concurrent.futures import ThreadPoolExecutor

sys.path.insert(0, str(pathlib.Path(__file__).resolve().parent.parent / "legacy"))

from ticket_writer import parse_tickets

LAYERS, STACKS, PARTS, LENGTH, BUNDLE_SIZE = 999, 99, 99, 500, 100
ROLLS = {"ROLL-NO-%04d" % n: "SHADE-%d" % (n % 3) for n in range(9)}
ROLL_OF_LAYER = {layer: list(ROLLS)[(layer - 1) // 111] for layer in range(1, LAYERS + 1)}
SPARE = {roll: n * n * 5000 for n, roll in enumerate(ROLLS)}


def box(stack, part, margin=0):
    return {
        "along": [stack * 600 + margin, stack * 600 + LENGTH - margin],
        "across": [part * 20 + margin, part * 20 + 10 - margin],
    }


def write_job(name, layers, flawed, bundle_size=BUNDLE_SIZE, parts=PARTS):
    job = {
        "cut": "BIG", "style": "BIG", "bundle_size": bundle_size, "layers": layers,
        "rolls": [{"id": roll, "shade": ROLLS[roll], "spare": SPARE[roll]} for roll in ROLLS],
        "sizes": [
            {"size": "S%d" % stack,
             "parts": [{"name": "P%d" % part, **box(stack, part)} for part in range(1, parts + 1)]}
            for stack in range(1, STACKS + 1)
        ],
        "flaws": [{"layer": layer, **box(stack, part, 5)} for stack, layer, part in sorted(flawed)],
    }
    pathlib.Path(name).write_text(json.dumps(job))


def run(*arguments, text=None, exit_code=0):
    done = subprocess.run([os.environ["PROGRAM"], *arguments], input=text, capture_output=True, text=True)
    assert done.returncode == exit_code, (arguments, done.returncode, done.stderr[-500:])
    return done.stdout


def start(*arguments, **options):
    """Does `run` in the background, to keep a script under a minute. Ask for its `result()`."""
    return ThreadPoolExecutor().submit(run, *arguments, **options)


def bits(first, last):
    return (1 << last + 1) - (1 << first)


def recuts_on(tickets):
    return {(t.stack, t.first_layer, t.part): t.roll for t in tickets if "REPL" in t.note}


def places_on(tickets):
    spans = {(t.stack, t.first_layer, t.last_layer, t.bundle, t.note[:4] == "HOLD") for t in tickets}
    return {
        (stack, layer): (bundle, is_held)
        for stack, first, last, bundle, is_held in spans for layer in range(first, last + 1)
    }


def judge(tickets, flawed):
    incomplete = {piece[:2] for piece in flawed - recuts_on(tickets).keys()}
    ticketed, used, replaced, held = Counter(), Counter(), set(), set()
    for t in tickets:
        own = ROLL_OF_LAYER[t.first_layer]
        assert own == ROLL_OF_LAYER[t.last_layer] and t.shade == ROLLS[own] == ROLLS[t.roll], t
        if "REPL" in t.note:
            piece = (t.stack, t.first_layer, t.part)
            word = "HOLD REPL" if piece[:2] in incomplete else "REPLACES"
            assert t.note == "%s %02d-%03d-%02d OF %s" % (word, *piece, own), t
            assert t.first_layer == t.last_layer and piece in flawed and piece not in replaced, t
            replaced.add(piece)
            used[t.roll] += LENGTH
            continue
        layers = bits(t.first_layer, t.last_layer)
        assert t.roll == own and not ticketed[t.stack, t.part] & layers, t
        ticketed[t.stack, t.part] |= layers
        if t.note:
            held.update((t.stack, layer) for layer in range(t.first_layer, t.last_layer + 1))

    usable = {(s, p): bits(1, LAYERS) for s in range(1, STACKS + 1) for p in range(1, PARTS + 1)}
    for stack, layer, part in flawed:
        usable[stack, part] -= 1 << layer
    assert dict(ticketed) == usable
    assert held == {(stack, layer) for stack, layer, _ in flawed - replaced}
    assert held and replaced and all(used[roll] <= SPARE[roll] for roll in ROLLS)
