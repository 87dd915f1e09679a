#!/usr/bin/env python3
"""Runs the commands in README.md's example, and checks that each prints what's shown below it."""

import os
import pathlib
import re
import shutil
import subprocess

project = pathlib.Path(__file__).resolve().parent.parent
shutil.copytree(project / "examples", "examples")
os.mkdir("out")

steps = re.findall(r"^    \$ (.*)\n((?:    (?!\$ ).*\n)*)", (project / "README.md").read_text(), re.M)
assert steps
for command, shown in steps:
    done = subprocess.run(
        command.replace("out/tickets ", '"$PROGRAM" '),
        shell=True, stdout=subprocess.PIPE, stderr=subprocess.STDOUT, text=True,
    )
    assert done.returncode == 0, (command, done.stdout)
    assert done.stdout == re.sub(r"^    ", "", shown, flags=re.M), (command, done.stdout)
