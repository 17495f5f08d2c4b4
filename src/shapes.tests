// Designs for generated tests, and what each should look like on the page.
import random { Rng }
import ./geometry { Bounds, Point, Span, point }

// Points on a small grid, so that many pieces touch, tie, repeat or are dots.
pub type Grid = Int where 0 <= it <= 3
pub data Corner { x: Grid, y: Grid }

// An arc's angles are in quarter turns.
pub type Shape =
  | line(Corner, Corner)
  | curve(Corner, Corner, Corner)
  | cubic(Corner, Corner, Corner, Corner)
  | arc(Corner, Grid, Grid, Grid)
  | circle(Corner, Grid)

fn Corner.moved(self, shift: Point) -> Point { point(F64(@x), F64(@y)) + shift }

fn Corner.text(self, shift: Point) -> Text { "{@moved(shift).x},{@moved(shift).y}" }

pub fn write(shape: Shape, is_backward: Bool, shift: Point = point(0, 0)) -> Text {
  (kind, words): (Text, List<Text>) = match shape {
    :line(a, b) => ("line", [a, b].map(corner => corner.text(shift)))
    :curve(a, b, c) => ("curve", [a, b, c].map(corner => corner.text(shift)))
    :cubic(a, b, c, d) => ("curve", [a, b, c, d].map(corner => corner.text(shift)))
    :arc(center, radius, from, to) =>
      ("arc {center.text(shift)} {radius}", ["{from * 90}", "{to * 90}"])
    :circle(center, radius) => ("circle {center.text(shift)} {radius}", [])
  }

  "{kind} {(if is_backward { words.reversed() } else { words }).join(" ")}"
}

// This is worked out from README.md, without the code that reads a design.
pub fn spans_of(shape: Shape, shift: Point) -> List<Span> {
  match shape {
    :line(a, b) => [span([a, a, b, b].map(corner => corner.moved(shift)))]
    :curve(a, b, c) => {
      (start, control, end) = (a.moved(shift), b.moved(shift), c.moved(shift))
      [span([start, start + (control - start) / 1.5, end + (control - end) / 1.5, end])]
    }
    :cubic(a, b, c, d) => [span([a, b, c, d].map(corner => corner.moved(shift)))]
    :arc(center, radius, from, to) =>
      quarters(center.moved(shift), F64(radius), min(from, to), max(from, to))
    :circle(center, radius) => quarters(center.moved(shift), F64(radius), 0, 4)
  }
}

fn span(controls: [Point]) -> Span {
  Span { start: controls[0], start_handle: controls[1], end_handle: controls[2], end: controls[3] }
}

fn quarters(center: Point, radius: F64, from: Int, to: Int) -> List<Span> {
  radii =
    [point(1, 0), point(0, 1), point(-1, 0), point(0, -1), point(1, 0)].map(way => way * radius)
  if from == to { return [span(List.filled(4, center + radii[from]))] }
  List.filled_by(to - from, at => {
    (one, next) = (radii[from + at], radii[from + at + 1])
    handle = 0.5522847498  // the usual one, for a quarter of a circle
    span([one, one + next * handle, next + one * handle, next].map(offset => center + offset))
  })
}

// Makes the longer side 1,000 long, inside a margin of 100.
pub fn on_page(spans: [Span]) -> List<Span> {
  Bounds { low, high } = Bounds.around(geometry.flatten(spans))
  side = max(high.x - low.x, high.y - low.y)
  scale = if side > 0 { 1000 / side } else { 1.0 }
  spans.map(
    one => span(one.controls()[..].map(control => (control - low) * scale + point(100, 100)))
  )
}

// Numbers that are tiny, huge, whole quarter turns, or nearly the same as each other.
const awkward: List<Text> = [
  "0", "1", "-1", "90", "360", "5e-324", "1e-323", "1e-160", "1e-7", "1.0000000000000002", "1e16",
  "10000000000000002", "1e160", "1e300", "-1e300",
]

pub fn awkward_number(edit rng: Rng) -> Text { awkward[rng.below(awkward.size)] }
