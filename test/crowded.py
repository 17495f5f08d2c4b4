#!/usr/bin/env python3
"""Runs designs whose ends crowd together, and checks that they're planned within seconds."""
import hashlib
import random
import time
from math import cos, sin, tau

import selfdraw


def timed_plan(name, design):
    started = time.monotonic()
    plan = selfdraw.plan(design, "--time", "10m", timeout=30)  # It takes a few at most.
    print(f"{name}: planned in {time.monotonic() - started:.1f} s")
    return plan


def polyline(points):
    return f'<svg><polyline points="{" ".join(points)}"/></svg>'


def scribble(n):
    return polyline(
        f"{1000 * i / n + 40 * cos(i * 0.23):.3f},{40 * sin(i * 0.23) + 100 * sin(i * 0.0037):.3f}"
        for i in range(n + 1)
    )


# These are the strokes that come from comparing every end with every other.
for n, count, digest in [(50_000, 1404, "df3c5a9945d06608"), (100_000, 1594, "13c2b6ef65f13a14")]:
    plan = timed_plan(f"a scribble of {n}", scribble(n))
    strokes = [" ".join(map(str, stroke.pieces)) for stroke in plan.strokes]
    assert len(strokes) == count, f"{len(strokes)} strokes"
    assert hashlib.sha256("\n".join(strokes).encode()).hexdigest()[:16] == digest, "the strokes have changed"

# In each of these, an end touches under 1% of the others, but a chain of them leads across the page.
random.seed(1)
N = 100_000
crowds = {
    "random lines": (f"{random.uniform(0, 1000)},{random.uniform(0, 1000)}" for _ in range(N + 1)),
    "level hatching": (f"{i % 2 * 20},{i / 100}" for i in range(N + 1)),
    "upright hatching": (f"{i / 100},{i % 2 * 20}" for i in range(N + 1)),
    "a ring of shading": (
        f"{(480 + i % 2 * 20) * cos(tau * i / N)},{(480 + i % 2 * 20) * sin(tau * i / N)}" for i in range(N + 1)
    ),
}

for name, points in crowds.items():
    assert timed_plan(name, polyline(points)).draws_each_once(N), f"{name}: a piece is lost or repeated"
