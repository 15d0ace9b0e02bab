#!/usr/bin/env python3
"""Runs the examples in README.md, and checks that each prints what's shown after it."""
import os
import re
import subprocess
import textwrap
from pathlib import Path

project = Path(__file__).resolve().parent.parent
readme = (project / "README.md").read_text()
blocks = [textwrap.dedent(block) for block in re.findall(r"(?m)^    .*\n(?:\n?    .*\n)*", readme)]
assert (project / "sample/stretch.csv").read_text() in blocks

commands, report = 0, ""
for block in blocks:
    if command := re.search(r"(?m)^tmp/main (.*)", block):
        arguments = [os.environ["PROGRAM"], *command[1].split()]
        report = subprocess.check_output(arguments, cwd=project, text=True)
        commands += 1
    elif not block.startswith(("account,", "time,")):  # Those are the headers of input files.
        assert block in report, f"README.md shows\n{block}\nbut the report is\n{report}"
assert commands == readme.count("tmp/main ") > 0
