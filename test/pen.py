#!/usr/bin/env python3
"""Checks in a real browser that the pen is on the end of the ink in the picture, and slows at corners."""
import math

import selfdraw
from browser import Browser

FPS = 30
INK_WIDTH = 4  # the usual one, in page units

BORDER = "".join(f"arc {x},0 5 0 180\n" for x in range(0, 1000, 10))
TILE = "".join(f"arc {x},0 5 180 360\n" for x in range(5, 1000, 10))
TILE += "line 1000,0 1000,500\nline 1000,500 0,500\nline 0,500 0,0\n"

# One stroke goes back and forth in 50 rows of scallops. Halfway, it goes out to a lone corner.
ROWS = "".join(f"arc {x},{y} 4 0 180\n" for x in range(4, 800, 8) for y in range(0, 1000, 20))
ROWS += "".join(f"line {x},{y} {x},{y + 20}\n" for x, y in zip([800, 0] * 25, range(0, 980, 20)) if y != 480)
ROWS += "line 800,480 1000,490\nline 1000,490 800,500\n"


def play(design, time, window):
    """Opens a design of one stroke, and returns the frames in which that's being drawn."""
    svg = selfdraw.output(design, "--time", time, "--ink", "black", "--paper", "white", "--width", "1")
    browser.open_svg(svg, *window)
    [stroke] = selfdraw.plan(design, "--time", time).strokes
    return range(stroke.start + 1, stroke.end)


def tips_at(frames, within):
    """Returns where the tip is in each frame, in the window's pixels or on the page."""
    origin = {"window": "new DOMMatrix()", "page": "getScreenCTM().inverse()"}[within]
    return browser.evaluate(f"""pauseAnimations(); {list(frames)}.map(frame => {{
        setCurrentTime(frame / {FPS});
        const at = new DOMPoint().matrixTransform(getElementById("raised").getScreenCTM()).matrixTransform({origin});
        return [at.x, at.y];
    }})""")


def check_ink(name, design, window):
    """The design has to be drawn from left to right, so that the ink ends where it's farthest right."""
    print(f"the ink of {name}, in a window of {window}")
    frames = play(design, "20s", window)[::-97]
    slack = INK_WIDTH * browser.evaluate("getScreenCTM().a")
    browser.evaluate("getElementById('pen').style.visibility = 'hidden'")
    for frame, tip in zip(frames, tips_at(frames, "window")):
        left, top, side = round(tip[0] - 5 * slack), round(tip[1] - 5 * slack), round(10 * slack)
        rows = browser.picture_at(frame / FPS, clip=dict(x=left, y=top, width=side, height=side, scale=1))
        ink = [(left + x + 0.5, top + y + 0.5) for y, row in enumerate(rows) for x, pixel in enumerate(row) if pixel < "#d0"]
        assert any(math.dist(at, tip) < slack for at in ink), f"the pen is ahead of its ink at frame {frame}"
        assert max(ink)[0] < tip[0] + slack, f"the ink is ahead of the pen at frame {frame}"


def check_corners(name, design, time, corners, part=slice(None)):
    """`corners` are on the page, and `part` picks the frames in which to look for them."""
    print(f"the corners of {name}")
    tips = tips_at(play(design, time, (1920, 1080))[part], "page")
    for corner in corners:
        near = [(math.dist(at, after), math.dist(at, corner)) for at, after in zip(tips, tips[1:]) if math.dist(at, corner) < 100]
        _, away = min(near)
        assert away < INK_WIDTH, f"the pen is slowest {away:.0f} from the corner at {corner}"


with Browser() as browser:
    for window in [(800, 600), (1280, 720), (1920, 1080), (3840, 2160)]:
        check_ink("a scalloped border", BORDER, window)
    check_corners("a scalloped tile", TILE, "60s", [(100, 605), (1100, 605)])
    check_corners("5,000 scallops", ROWS, "20m", [(1100, 590)], part=slice(17_800, 18_200))
