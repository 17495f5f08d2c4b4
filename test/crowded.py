#!/usr/bin/env python3
"""Runs designs whose ends crowd together, and checks that they're planned within seconds."""
import hashlib
import os
import random
import subprocess
import time
from math import cos, sin, tau


def strokes_of(name, design):
    """Returns each stroke's pieces, as the plan lists them."""
    started = time.monotonic()
    command = [os.environ["PROGRAM"], "--time", "10m", "--plan"]
    plan = subprocess.check_output(command, input=design, text=True, timeout=30)  # It takes a few at most.
    print(f"{name}: planned in {time.monotonic() - started:.1f} s")
    return [row.split(maxsplit=5)[5] for row in plan.splitlines()[2::2]]


def polyline(points):
    return f'<svg><polyline points="{" ".join(points)}"/></svg>'


def scribble(n):
    return polyline(
        f"{1000 * i / n + 40 * cos(i * 0.23):.3f},{40 * sin(i * 0.23) + 100 * sin(i * 0.0037):.3f}"
        for i in range(n + 1)
    )


# These are the strokes that come from comparing every end with every other.
for n, count, digest in [(50_000, 1404, "df3c5a9945d06608"), (100_000, 1594, "13c2b6ef65f13a14")]:
    strokes = strokes_of(f"a scribble of {n}", scribble(n))
    assert len(strokes) == count, f"{len(strokes)} strokes"
    assert hashlib.sha256("\n".join(strokes).encode()).hexdigest()[:16] == digest, "the strokes have changed"

# In each of these, an end touches under 1% of the others, but a chain of them leads across the page.
random.seed(1)
N = 100_000
crowds = {
    "random lines": (f"{random.uniform(0, 1000)},{random.uniform(0, 1000)}" for _ in range(N + 1)),
    "level hatching": (f"{i % 2 * 20},{i / 100}" for i in range(N + 1)),
    "upright hatching": (f"{i / 100},{i % 2 * 20}" for i in range(N + 1)),
    "a ring of shading": (
        f"{(480 + i % 2 * 20) * cos(tau * i / N)},{(480 + i % 2 * 20) * sin(tau * i / N)}" for i in range(N + 1)
    ),
}

for name, points in crowds.items():
    drawn = sorted(int(piece) for stroke in strokes_of(name, polyline(points)) for piece in stroke.split())
    assert drawn == list(range(1, N + 1)), f"{name}: a piece is lost or repeated"
