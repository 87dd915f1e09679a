#!/usr/bin/env python3
"""Prints, traces and compares the largest lay."""

import random
import sys

sys.dont_write_bytecode = True

from lay import LAYERS, PARTS, ROLLS, STACKS, judge, parse_tickets, run, write_job

rng = random.Random(1)
flawed = {(rng.randint(1, STACKS), rng.randint(1, LAYERS), rng.randint(1, PARTS)) for _ in range(3000)}
write_job("flawed.json", [{"roll": roll, "count": 111} for roll in ROLLS], flawed)
printed = run("print", "flawed.json")
judge(parse_tickets(printed), flawed)
assert run("trace", "-", "--job", "flawed.json", text=printed).endswith("agree with the job\n")

write_job("simple.json", [{"roll": "ROLL-NO-0000", "count": LAYERS}], [])
assert run("compare", "simple.json") == "same bytes as the old printer: 98,010 tickets\n"

# The most bundles that a job can have still fit the ticket's five digits.
write_job("singles.json", [{"roll": "ROLL-NO-0000", "count": LAYERS}], [], bundle_size=1, parts=1)
assert run("compare", "singles.json") == "same bytes as the old printer: 98,901 tickets\n"
