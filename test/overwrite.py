#!/usr/bin/env python3
"""Checks that a design is never saved over, with real links, pipes and redirections."""
import os
import pathlib
import subprocess

from selfdraw import PROGRAM

DESIGN = "line 0,0 9,0\n"
REFUSED = (2, "selfdraw: --out would overwrite the design\n")
design, twin, other = pathlib.Path("design"), pathlib.Path("twin"), pathlib.Path("other")
design.write_text(DESIGN)
twin.write_text(DESIGN)
os.symlink("design", "soft")
os.link("design", "hard")
os.symlink("loop", "loop")
os.mkfifo("pipe")
NAMES = ["design", "./design", os.path.abspath("design"), "soft", "hard"]

# The ways to read the design that $1 names.
WAYS = [
    'selfdraw "$1"',
    'selfdraw < "$1"',
    'selfdraw - < "$1"',
    'selfdraw /dev/stdin < "$1"',
    'selfdraw <> "$1"',
    'cat "$1" | selfdraw',
    'cat "$1" | selfdraw /dev/stdin',
    'selfdraw <(cat "$1")',
]


def run_in_shell(way, name, out):
    script = f'out=$2 program=$3; selfdraw() {{ timeout 60 "$program" "$@" -t 2s -o "$out"; }}; {way}'
    command = ["bash", "-c", script, "bash", name, out, PROGRAM]
    return subprocess.run(command, stdin=subprocess.DEVNULL, capture_output=True, text=True)


SVG = run_in_shell(WAYS[0], "design", "-").stdout
assert SVG.startswith("<svg")

for way in WAYS:
    for name in NAMES:
        for out in [*NAMES, "twin"]:
            done = run_in_shell(way, name, out)
            assert pathlib.Path(out).read_text() == DESIGN, f"the design is lost by {way} with -o {out}"
            assert (done.returncode, done.stderr) == REFUSED

        # Any other file is replaced.
        other.write_text(DESIGN.replace("9", "8"))
        assert run_in_shell(way, name, "other").returncode == 0
        assert other.read_text() == run_in_shell(way, name, "-").stdout == SVG

        # An output that can't even be looked at is a failed save.
        assert run_in_shell(way, name, "loop").returncode == 3, f"the wrong exit code by {way}"

    # Nothing is read from a named pipe, even if the design is waiting in it.
    with open("pipe", "r+b", buffering=0) as pipe:
        pipe.write(DESIGN.encode())
        assert run_in_shell(way, "design", "pipe").returncode == 0
        assert pipe.read(65536).decode() == DESIGN + SVG, f"the pipe is disturbed by {way}"

# A long design is compared to its last byte.
long = DESIGN + "# " + "and so on " * 500_000
design.write_text(long + "!")
other.write_text(long + "?")
assert run_in_shell('cat "$1" | selfdraw', "design", "design").returncode == 2 and design.read_text() == long + "!"
assert run_in_shell('cat "$1" | selfdraw', "design", "other").returncode == 0 and other.read_text() == SVG
