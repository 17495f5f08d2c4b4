#!/usr/bin/env python3
"""Runs large and awkward designs, and checks that every piece and frame is accounted for."""
import math
import random
import xml.etree.ElementTree as xml

import selfdraw

FRAMES = 36_000
random.seed(1)


def lattice(cells):
    for a in range(cells + 1):
        for b in range(cells):
            yield f"line {a},{b} {a},{b + 1}"
            yield f"line {b},{a} {b + 1},{a}"


def sunburst(rays):
    for ray in range(rays):
        angle = math.tau * ray / rays
        yield f"line 0,0 {math.cos(angle)},{math.sin(angle)}"


def traced_spiral(pieces):
    def at(step):
        angle = 20 * math.tau * step / pieces
        return f"{(10 + angle) * math.cos(angle):.4f},{(10 + angle) * math.sin(angle):.4f}"

    return (f"line {at(step)} {at(step + 1)}" for step in range(pieces))


def stippling(side):
    return (f"circle {x},{y} {random.random() / 3}" for x in range(side) for y in range(side))


def check(name, pieces, expected_strokes, *settings):
    pieces = list(pieces)
    random.shuffle(pieces)
    design, options = "\n".join(pieces), ["--frames", FRAMES, *settings]

    plan = selfdraw.plan(design, *options)
    assert plan.draws_each_once(len(pieces)), f"{name}: a piece is lost or repeated"
    assert sum(move.frames for move in plan.moves) == FRAMES, f"{name}: the frames don't add up"
    assert len(plan.strokes) == expected_strokes, f"{name}: {len(plan.strokes)} strokes"
    paths = xml.fromstring(selfdraw.output(design, *options)).findall(".//{*}path")
    assert len(paths) == expected_strokes, f"{name}: {len(paths)} paths"
    return plan


check("lattice", lattice(150), 1 + 2 * 149)  # the border, and each line straight across
check("sunburst", sunburst(4_000), 2_000, "--gap", "0")  # or the rays' tips would touch
check("spiral", traced_spiral(100_000), 1)
check("stippling", stippling(100), 10_000)

# 9,999 pauses of 3 frames fit. Longer ones don't, and are cut to leave each stroke a frame.
for lift, pause in [("100ms", 3), ("300000000h", 2)]:
    plan = check(f"--lift {lift}", stippling(100), 10_000, "--lift", lift)
    assert {move.frames for move in plan.pauses} == {pause}, f"--lift {lift}: a pause is wrong"
