#!/usr/bin/env python3
"""Amends the tickets of the largest lay."""

import random
import sys

sys.dont_write_bytecode = True

from lay import LAYERS, LENGTH, PARTS, ROLLS, SPARE, STACKS
from lay import judge, parse_tickets, places_on, recuts_on, run, write_job

rng = random.Random(2)
flawed = {(rng.randint(1, STACKS), rng.randint(1, LAYERS), rng.randint(1, PARTS)) for _ in range(2200)}
write_job("flawed.json", [{"roll": roll, "count": 111} for roll in ROLLS], flawed)
printed = run("print", "flawed.json")

# More flaws turn up, some in garments that have a replacement, and one roll gets more cloth.
before = parse_tickets(printed)
flawed |= {(rng.randint(1, STACKS), rng.randint(1, LAYERS), rng.randint(1, PARTS)) for _ in range(500)}
flawed |= {(stack, layer, part % PARTS + 1) for stack, layer, part in list(recuts_on(before))[::10]}
SPARE["ROLL-NO-0000"] += 200 * LENGTH
write_job("later.json", [{"roll": roll, "count": 111} for roll in ROLLS], flawed)
amended = run("amend", "later.json", "-", text=printed)
after = parse_tickets(amended)
judge(after, flawed)
assert run("trace", "-", "--job", "later.json", text=amended).endswith("agree with the job\n")
assert "problem: " not in run("trace", "-", text=amended)
assert recuts_on(before).items() < recuts_on(after).items() and "HOLD REPL" in amended
was, now = places_on(before), places_on(after)
moved = [garment for garment in was if was[garment][0] != now[garment][0]]
assert moved and all(was[garment][1] != now[garment][1] for garment in moved)
assert min(now[garment][0] for garment in moved) == before[-1].bundle + 1
