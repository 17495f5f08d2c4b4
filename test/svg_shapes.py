#!/usr/bin/env python3
"""Checks that the ink for an SVG's shapes is where Chromium puts those shapes."""
import random

import selfdraw
from browser import Browser

random.seed(1)

# For each pair of pictures, samples both outlines, fits the design's to the page, and gives how far
# either strays from the other, and the ratio of their lengths.
COMPARE = """
function outline(svg, selector) {
  const points = [];
  let length = 0;
  for (const shape of svg.querySelectorAll(selector)) {
    const total = shape.getTotalLength(), matrix = svg.getCTM().inverse().multiply(shape.getCTM());
    for (let step = 0; step <= 750; step++) {
      const {x, y} = shape.getPointAtLength(total * step / 750).matrixTransform(matrix);
      if (step > 0) length += Math.hypot(x - points.at(-1)[0], y - points.at(-1)[1]);
      points.push([x, y, step > 0]);
    }
  }
  return {points, length};
}

function fitted({points, length}) {
  const xs = points.map(at => at[0]), ys = points.map(at => at[1]);
  const left = Math.min(...xs), top = Math.min(...ys);
  const scale = 1000 / Math.max(Math.max(...xs) - left, Math.max(...ys) - top);
  return {
    points: points.map(([x, y, joined]) => [100 + (x - left) * scale, 100 + (y - top) * scale, joined]),
    length: length * scale,
  };
}

function strays(from, to) {
  return Math.max(...from.points.map(([x, y]) => {
    let nearest = Infinity;
    to.points.forEach(([bx, by, joined], at) => {
      if (!joined) return;
      const [ax, ay] = to.points[at - 1], dx = bx - ax, dy = by - ay;
      const share = Math.max(0, Math.min(1, ((x - ax) * dx + (y - ay) * dy) / (dx * dx + dy * dy) || 0));
      nearest = Math.min(nearest, (ax + share * dx - x) ** 2 + (ay + share * dy - y) ** 2);
    });
    return Math.sqrt(nearest);
  }));
}

function compare() {
  return [...document.querySelectorAll("div")].map(({children: [design, drawing]}) => {
    const due = fitted(outline(design, "g > a > *")), ink = outline(drawing, "path");
    return [Math.max(strays(due, ink), strays(ink, due)), ink.length / due.length];
  });
}
"""


def numbers(count, low=-500, high=500):
    return " ".join(f"{random.uniform(low, high):.2f}" for _ in range(count))


def command(letter):
    if letter in "Aa":
        return f"{letter}{numbers(2, 100)} {numbers(1)} {random.choice(['00', '01', '1,0', '1 1 '])}{numbers(2)}"
    return letter + numbers(dict(l=2, h=1, v=1, c=6, s=4, q=4, t=2)[letter.lower()] * random.choice([1, 2]))


def transform():
    return random.choice([
        f"translate({numbers(2)})", f"scale({numbers(1, -2, -0.5)} {numbers(1, 0.5, 2)})", f"rotate({numbers(1)})",
        f"rotate({numbers(3)})", f"skewX({numbers(1, -50, 50)})", f"skewY({numbers(1, -50, 50)})",
        f"matrix(1 {numbers(2, -0.5, 0.5)} -1 {numbers(2)})",
    ])


def element(name, **attributes):
    written = " ".join(f'{key}="{value}"' for key, value in attributes.items())
    return f'<g transform="{transform()} {transform()}"><a><{name} {written} transform="{transform()}"/></a></g>'


def designs():
    for letter in "LlHhVvCcSsQqTtAaAaAa" * 2:
        before = command(random.choice("CcQqA"))
        yield element("path", d=f"M{numbers(2)}{before}{command(letter)}{random.choice(['', 'z'])}")
    for _ in range(4):
        x, y, width, height, rx, ry = numbers(6, 100).split()
        yield element("rect", x=x, y=y, width=width, height=height, rx=float(rx) / 2) + element("circle", cx=x, r=ry)
        yield element("rect", width=width, height=height, rx=rx, ry=float(ry) / 4) + element("line", x1=x, y2=y)
        yield element("ellipse", cx=x, cy=y, rx=rx, ry=ry) + element("polygon", points=numbers(6))


pictures = [f'<svg xmlns="http://www.w3.org/2000/svg">{body}</svg>' for body in designs()]
with Browser() as browser:
    drawings = [selfdraw.output(svg, "-t", "2s", "--gap", 0) for svg in pictures]
    pairs = "".join(f"<div>{svg}{drawing}</div>" for svg, drawing in zip(pictures, drawings))
    browser.open_html(f"{pairs}<script>{COMPARE}</script>")
    results = browser.evaluate("compare()")

# The page is 1,000 long, and the ink is 4 wide. Samples can cut a corner by half a step.
for svg, (strays, ratio) in zip(pictures, results, strict=True):
    print(f"{strays:.2f} {ratio:.4f}")
    assert strays < 4 and abs(ratio - 1) < 0.005, f"the ink strays by {strays}, and is {ratio} as long: {svg}"
