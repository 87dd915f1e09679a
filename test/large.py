#!/usr/bin/env python3
"""Prints, traces and compares the largest lay."""

import random
import sys
from collections import Counter
from itertools import groupby

sys.dont_write_bytecode = True

from lay import BUNDLE_SIZE, LAYERS, PARTS, ROLL_OF_LAYER, ROLLS, STACKS
from lay import judge, parse_tickets, places_on, run, start, write_job


def check_even(tickets):
    places = places_on(tickets)
    for _, garments in groupby(sorted(places), lambda g: (g[0], ROLL_OF_LAYER[g[1]], places[g][1])):
        sizes = list(Counter(places[garment] for garment in garments).values())
        assert (len(sizes) - 1) * BUNDLE_SIZE < sum(sizes) and sizes[0] <= BUNDLE_SIZE, sizes
        assert sizes == sorted(sizes, reverse=True) and sizes[0] - sizes[-1] <= 1, sizes


rng = random.Random(1)
flawed = {(rng.randint(1, STACKS), rng.randint(1, LAYERS), rng.randint(1, PARTS)) for _ in range(3000)}
write_job("flawed.json", [{"roll": roll, "count": 111} for roll in ROLLS], flawed)
printed = run("print", "flawed.json")
audited = start("trace", "-", "--job", "flawed.json", text=printed)
traced = start("trace", "-", text=printed)
doubled = start("trace", "-", text=printed * 2, exit_code=1)
tickets = parse_tickets(printed)
judge(tickets, flawed)
check_even(tickets)
assert audited.result().endswith("agree with the job\n")

# Without the job, the set passes, and every ticket of a second copy is reported.
assert "problem: " not in traced.result()
assert doubled.result().count(": repeats a piece\n") == len(tickets)

write_job("simple.json", [{"roll": "ROLL-NO-0000", "count": LAYERS}], [])
assert run("compare", "simple.json") == "same bytes as the old printer: 98,010 tickets\n"

# The most bundles that a job can have still fit the ticket's five digits.
write_job("singles.json", [{"roll": "ROLL-NO-0000", "count": LAYERS}], [], bundle_size=1, parts=1)
assert run("compare", "singles.json") == "same bytes as the old printer: 98,901 tickets\n"
