#!/usr/bin/env python3
"""Opens SVGs in a real browser's window, and checks the paper in pictures of it."""
import re

import selfdraw
from browser import Browser

VASE = "curve 10,0 -10,40 10,100\ncurve 30,0 50,40 30,100\nline 10,0 30,0\nline 10,100 30,100\n"
LEVEL_LINE = "line 0,0 100,0\n"
BOWL = "line 0,0 100,0\nline 100,0 70,40\nline 70,40 30,40\nline 30,40 0,0\n"


def without_animation(svg):
    return re.sub(r"(?m)^<(style|set|animate).*\n", "", svg)


def check(name, design, size, paper, window):
    """`size` is the design's, with its longer side as 1,000."""
    print(f"{name} on {paper}, in a window of {window}")
    svg = selfdraw.output(design, "-t", "2s", "--paper", paper, "--ink", "white", "--width", "20")
    browser.open_svg(svg, *window)
    assert browser.evaluate("[scrollWidth, scrollHeight, clientWidth, clientHeight]") == [*window, *window], "it scrolls"

    # The pen hasn't arrived yet. A picture's colors are rounded if they're partly clear.
    shades = {pixel for row in browser.picture_at(0) for pixel in row}
    assert len(shades) == 1, f"the window starts with several shades: {sorted(shades)}"
    [shade] = shades
    assert all(abs(a - b) <= 1 for a, b in zip(bytes.fromhex(shade[1:]), bytes.fromhex(paper[1:]))), shades

    # The pen may reach past the drawing's margin, but never as far as a corner of these windows.
    for seconds in (0.1, 0.5, 1, 1.5, 1.9):
        rows = browser.picture_at(seconds)
        assert {rows[y][x] for y in (0, -1) for x in (0, -1)} == shades, f"a corner is bare at {seconds}s"

    # Only the ink differs from the paper. It's centered, and as big as fits with a margin of 100.
    finished = browser.picture_at(60)
    inked = [(x, y) for y, row in enumerate(finished) for x, pixel in enumerate(row) if pixel != shade]
    scale = min(room / (side + 200) for room, side in zip(window, size))
    for room, side, places in zip(window, size, zip(*inked), strict=True):
        half = (side + 20) * scale / 2
        assert abs(min(places) - (room / 2 - half)) <= 1.5, "the drawing has moved"
        assert abs(max(places) + 1 - (room / 2 + half)) <= 1.5, "the drawing has moved"

    browser.open_svg(without_animation(svg), *window)
    assert browser.picture_at(0) == finished, "a viewer that doesn't animate shows something else"


with Browser() as browser:
    check("a vase", VASE, (400, 1000), "#202830ff", (1280, 720))
    check("a level line", LEVEL_LINE, (1000, 0), "#202830ff", (400, 900))
    for paper in ("#202830ff", "#20283080", "#00000000"):
        check("a vase", VASE, (400, 1000), paper, (2000, 100))
        check("a level line", LEVEL_LINE, (1000, 0), paper, (100, 2000))
        check("a bowl", BOWL, (1000, 400), paper, (2000, 100))
