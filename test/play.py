#!/usr/bin/env python3
"""Plays designs in a real browser, and checks what they show at every half frame."""
import math
import pathlib

import selfdraw
from browser import Browser

POTS = (pathlib.Path(__file__).resolve().parent.parent / "examples" / "pots.txt").read_text()

# A loop with gaps to close, two kinds of dot, a speck, a line drawn twice, a cusp and a hairpin.
ODDMENTS = """
line 0,0 100,0
line 100.2,0 100,60
line 100,60.3 0,60
line 0,59.8 0,0.2
line 10,10 10,10
circle 20,10 0
line 30,10 30.05,10
line 10,20 40,20
line 10,20 40,20
curve 50,40 90,10 50,10 90,40
curve 10,50 60,50 10,50
"""

# This is in the page itself, so that `whileLoading` is read before the animations start. Each moment
# is read just after its time, so that it's never on the edge between two animations.
OBSERVER = """
const svg = document.querySelector("svg"), paths = [...svg.querySelectorAll("path[id]")];
const whileLoading = paths.map(path => getComputedStyle(path).visibility);
function watch(frames, fps) {
  const inked = path => {
    const style = getComputedStyle(path);
    if (style.visibility == "hidden") return 0;
    return style.strokeDasharray == "none" ? 1 : parseFloat(style.strokeDasharray);
  };
  const origin = element => {
    const matrix = svg.getScreenCTM().inverse().multiply(element.getScreenCTM());
    return [matrix.e, matrix.f];
  };
  const dots = paths.map(path => {
    const start = path.getPointAtLength(0);
    return path.getTotalLength() < 0.01 ? [start.x, start.y] : null;
  });
  const moments = [];
  svg.pauseAnimations();
  for (let half = 0; half <= 2 * frames; half++) {
    svg.setCurrentTime(half / 2 / fps + 0.0001);
    const ink = paths.map(inked), at = ink.findIndex(share => 0 < share && share < 1);
    const front = at < 0 ? null : paths[at].getPointAtLength(ink[at] * paths[at].getTotalLength());
    moments.push({
      ink,
      front: front && [front.x, front.y],
      tip: origin(svg.getElementById("raised")),
      under_tip: origin(svg.getElementById("pen")),
      opacity: +getComputedStyle(svg.getElementById("pen")).opacity,
    });
  }
  return [whileLoading, dots, moments];
}
"""


def watch(svg, frames, fps):
    browser.open_html(f"{svg}<script>{OBSERVER}</script>")
    return browser.evaluate(f"watch({frames}, {fps})")


def check(name, design, frames, fps, pause=None):
    pauses = ["--lift", f"{pause / fps:.3f}s"] if pause else []
    print(f"{name}, in {frames} frames", *pauses)
    options = ["--frames", frames, "--fps", fps, *pauses]
    while_loading, dots, moments = watch(selfdraw.output(design, *options), frames, fps)
    plan = selfdraw.plan(design, *options)

    # With fewer frames than this, some moves are instant, and the pen's arrival may be one.
    needed = len(plan.pauses) * (pause or 1) + len(plan.strokes) + 2

    assert set(while_loading) == {"hidden"}, "the drawing shows before it's drawn"
    assert frames < needed or not any(moments[0]["ink"]), "the page doesn't start blank"
    assert all(share == 1 for share in moments[-3]["ink"]), "the last frame isn't finished"
    assert moments[-2]["opacity"] > 0 and moments[-1]["opacity"] == 0, "the pen doesn't leave on time"
    for half, (before, after) in enumerate(zip(moments, moments[1:])):
        assert all(a <= b for a, b in zip(before["ink"], after["ink"])), f"ink vanishes at {half / 2}"

    for strokes_done, lift in enumerate(plan.lifts):
        if lift.frames > 0:
            moment = moments[lift.start + lift.end]  # This is halfway through.
            assert moment["front"] is None and sum(moment["ink"]) == strokes_done, f"ink grows in {lift}"
            assert moment["under_tip"][1] - moment["tip"][1] > 10, f"the pen isn't raised in {lift}"

    assert len(plan.strokes) == len(moments[0]["ink"])
    for index, (stroke, dot) in enumerate(zip(plan.strokes, dots)):
        for moment in moments[2 * stroke.start + 1 : 2 * stroke.end]:
            share = moment["ink"][index]
            assert share == 1 if dot else 0 < share < 1, f"the ink is off schedule in {stroke}"
            assert math.dist(moment["tip"], dot or moment["front"]) < 1, f"the pen leaves the ink in {stroke}"
            assert moment["opacity"] == 1, f"the pen can't be seen in {stroke}"


with Browser() as browser:
    check("pots", POTS, 900, 30)
    check("pots", POTS, 25, 30)  # Some strokes and lifts get no frame.
    check("oddments", ODDMENTS, 200, 7)
    check("oddments", ODDMENTS, 200, 7, pause=9)
    check("pots", POTS, 143, 30, pause=3)  # Every other move gets just one frame.
    check("pots", POTS, 120, 30, pause=3)  # The pauses leave some strokes no frame.
    check("a lone dot", "circle 3,3 0", 12, 24)
