#!/usr/bin/env python3
"""Plays the example in a real browser, and checks what it shows at every half frame."""
import json
import math
import os
import pathlib
import re
import shutil
import subprocess
import sys

FRAMES, FPS = 900, 30
DESIGN = pathlib.Path(__file__).resolve().parent.parent / "examples" / "pots.txt"

# Each moment is read just after its time, so that it's never on the edge between two animations.
OBSERVER = """
const svg = document.querySelector("svg"), paths = [...svg.querySelectorAll("path[id]")];
const whileLoading = paths.map(path => getComputedStyle(path).visibility);
onload = () => setTimeout(() => {
  const inked = path => {
    const style = getComputedStyle(path);
    if (style.visibility == "hidden") return 0;
    return style.strokeDasharray == "none" ? 1 : parseFloat(style.strokeDasharray);
  };
  const origin = element => {
    const matrix = svg.getScreenCTM().inverse().multiply(element.getScreenCTM());
    return [matrix.e, matrix.f];
  };
  const moments = [];
  svg.pauseAnimations();
  for (let half = 0; half <= 2 * FRAMES; half++) {
    svg.setCurrentTime(half / 2 / FPS + 0.0001);
    const ink = paths.map(inked), at = ink.findIndex(share => 0 < share && share < 1);
    const front = at < 0 ? null : paths[at].getPointAtLength(ink[at] * paths[at].getTotalLength());
    moments.push({
      ink,
      front: front && [front.x, front.y],
      tip: origin(svg.getElementById("raised")),
      under_tip: origin(svg.getElementById("pen")),
      opacity: +getComputedStyle(svg.getElementById("pen")).opacity,
    });
  }
  document.body.innerHTML = "<pre>" + JSON.stringify([whileLoading, moments]) + "</pre>";
});
"""


def selfdraw(*options):
    command = [os.environ["PROGRAM"], DESIGN, "--frames", str(FRAMES), "--fps", str(FPS), *options]
    return subprocess.check_output(command, text=True)


if not shutil.which("chromium"):
    pathlib.Path(os.environ["SKIP_FILE"]).write_text("chromium isn't installed")
    sys.exit(0)

page = pathlib.Path("page.html").resolve()
page.write_text(f"{selfdraw()}<script>const FRAMES = {FRAMES}, FPS = {FPS};{OBSERVER}</script>")
shown = subprocess.run(
    ["chromium", "--headless", "--no-sandbox", "--user-data-dir=profile",
     "--virtual-time-budget=1000", "--dump-dom", page.as_uri()],
    capture_output=True, text=True, timeout=120, check=True,
).stdout
while_loading, moments = json.loads(re.search("<pre>(.*)</pre>", shown)[1])

assert set(while_loading) == {"hidden"}, "the drawing shows before it's drawn"
assert not any(moments[0]["ink"]), "the page doesn't start blank"
assert all(share == 1 for share in moments[-3]["ink"]), "the last frame isn't finished"
assert moments[-2]["opacity"] > 0 and moments[-1]["opacity"] == 0, "the pen doesn't leave on time"
for half, (before, after) in enumerate(zip(moments, moments[1:])):
    assert all(a <= b for a, b in zip(before["ink"], after["ink"])), f"ink vanishes at {half / 2}"

strokes_done = 0
for row in selfdraw("--plan").splitlines()[1:]:
    start, frames, move = row.split()[:3]
    middle = 2 * int(start) + int(frames)
    if move == "lift":
        moment = moments[middle]
        assert moment["front"] is None and sum(moment["ink"]) == strokes_done, f"ink grows in {row}"
        assert moment["under_tip"][1] - moment["tip"][1] > 10, f"the pen isn't raised in {row}"
    else:
        for moment in moments[2 * int(start) + 1 : middle + int(frames)]:
            assert 0 < moment["ink"][strokes_done] < 1, f"the ink is off schedule in {row}"
            assert math.dist(moment["tip"], moment["front"]) < 1, f"the pen leaves the ink in {row}"
            assert moment["opacity"] == 1, f"the pen can't be seen in {row}"
        strokes_done += 1

assert strokes_done == len(moments[0]["ink"])
