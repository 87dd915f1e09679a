#!/usr/bin/env python3
"""Amends the tickets of the largest lay."""

import random
import sys

sys.dont_write_bytecode = True

from lay import LAYERS, LENGTH, PARTS, ROLLS, SPARE, STACKS
from lay import judge, parse_tickets, places_on, recuts_on, run, start, write_job

TICKET_BYTES = 8 * 47

rng = random.Random(2)
flawed = {(rng.randint(1, STACKS), rng.randint(1, LAYERS), rng.randint(1, PARTS)) for _ in range(2200)}
write_job("flawed.json", [{"roll": roll, "count": 111} for roll in ROLLS], flawed)
printed = run("print", "flawed.json")

# More flaws turn up, some in garments that have a replacement, and one roll gets more cloth.
texts = (printed[at:at + TICKET_BYTES] for at in range(0, len(printed), TICKET_BYTES))
recuts = recuts_on(parse_tickets("".join(text for text in texts if "REPL" in text)))
flawed |= {(rng.randint(1, STACKS), rng.randint(1, LAYERS), rng.randint(1, PARTS)) for _ in range(500)}
flawed |= {(stack, layer, part % PARTS + 1) for stack, layer, part in list(recuts)[::10]}
SPARE["ROLL-NO-0000"] += 200 * LENGTH
write_job("later.json", [{"roll": roll, "count": 111} for roll in ROLLS], flawed)
amending = start("amend", "later.json", "-", text=printed)
before = parse_tickets(printed)
amended = amending.result()
audited = start("trace", "-", "--job", "later.json", text=amended)
traced = start("trace", "-", text=amended)
after = parse_tickets(amended)
judge(after, flawed)
assert audited.result().endswith("agree with the job\n")
assert "problem: " not in traced.result()
assert recuts_on(before).items() < recuts_on(after).items() and "HOLD REPL" in amended
was, now = places_on(before), places_on(after)
moved = [garment for garment in was if was[garment][0] != now[garment][0]]
assert moved and all(was[garment][1] != now[garment][1] for garment in moved)
assert min(now[garment][0] for garment in moved) == before[-1].bundle + 1
