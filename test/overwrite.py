#!/usr/bin/env python3
"""Checks that a design is never saved over. A simulated standard input can't be a file."""
import os
import pathlib
import subprocess

DESIGN = "line 0,0 9,0\n"
design = pathlib.Path("design")
design.write_text(DESIGN)

with open("design") as stdin:
    command = [os.environ["PROGRAM"], "-t", "2s", "-o", "design"]
    done = subprocess.run(command, stdin=stdin, capture_output=True, text=True)

assert design.read_text() == DESIGN, "the design is lost"
assert (done.returncode, done.stderr) == (2, "selfdraw: --out would overwrite the design\n")
