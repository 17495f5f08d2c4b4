#!/usr/bin/env python3
"""Runs designs whose ends crowd together, and checks that they're planned within seconds."""
import hashlib
import os
import subprocess
import time
from math import cos, sin


def strokes_of(name, design):
    """Returns each stroke's pieces, as the plan lists them."""
    started = time.monotonic()
    command = [os.environ["PROGRAM"], "--time", "10m", "--plan"]
    plan = subprocess.check_output(command, input=design, text=True, timeout=30)  # It takes a few at most.
    print(f"{name}: planned in {time.monotonic() - started:.1f} s")
    return [row.split(maxsplit=5)[5] for row in plan.splitlines()[2::2]]


def polyline(points):
    return f'<svg><polyline points="{" ".join(points)}"/></svg>'


def scribble(n):
    return polyline(
        f"{1000 * i / n + 40 * cos(i * 0.23):.3f},{40 * sin(i * 0.23) + 100 * sin(i * 0.0037):.3f}"
        for i in range(n + 1)
    )


# These are the strokes that come from comparing every end with every other.
for n, count, digest in [(50_000, 1404, "df3c5a9945d06608"), (100_000, 1594, "13c2b6ef65f13a14")]:
    strokes = strokes_of(f"a scribble of {n}", scribble(n))
    assert len(strokes) == count, f"{len(strokes)} strokes"
    assert hashlib.sha256("\n".join(strokes).encode()).hexdigest()[:16] == digest, "the strokes have changed"
