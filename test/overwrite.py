#!/usr/bin/env python3
"""Checks that a design is never saved over. A simulated standard input can't be a file."""
import os
import pathlib
import subprocess

DESIGN = "line 0,0 9,0\n"
design, twin = pathlib.Path("design"), pathlib.Path("twin")
design.write_text(DESIGN)
os.symlink("design", "soft")
os.link("design", "hard")
os.symlink("loop", "loop")
NAMES = ["design", "./design", os.path.abspath("design"), "soft", "hard"]


def selfdraw(operands, stdin_name, out):
    with open(stdin_name) as stdin:
        command = [os.environ["PROGRAM"], *operands, "-t", "2s", "-o", out]
        return subprocess.run(command, stdin=stdin, capture_output=True, text=True)


for name in NAMES:
    for way in [([name], os.devnull), ([], name), (["-"], name), (["/dev/stdin"], name)]:
        for out in NAMES:
            done = selfdraw(*way, out)
            assert design.read_text() == DESIGN, f"the design is lost by {way} with -o {out}"
            assert (done.returncode, done.stderr) == (2, "selfdraw: --out would overwrite the design\n")

        # Any other file is replaced, even one with the same text.
        twin.write_text(DESIGN)
        assert selfdraw(*way, "twin").returncode == 0
        assert twin.read_text() == selfdraw(*way, "-").stdout and twin.read_text().startswith("<svg")

        # An output that can't even be looked at is a failed save.
        assert selfdraw(*way, "loop").returncode == 3, f"the wrong exit code by {way}"
