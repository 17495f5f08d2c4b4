import random
import ./geometry { Point }
import ./page { Page }

type Length = Int where 1 <= it <= 30

// Measures one piece, as an open stroke of its own.
fn figure_on(fitted: Page, line_number: Int) -> Figure {
  at = fitted.pieces.find_where(one => one.number == line_number) else panic("it's a piece")
  measure(fitted.pieces, Stroke { entries: [2 * at] }, false)
}

test "a neighbor is a detail up to two thirds the size and a tenth away, at any scale" (
  unit: Length,
  shift: u8,
  dot: u8,
) {
  (too_big, too_far) = each((0.0, 0.0), (0.05, 0.0), (0.0, 0.05))
  (size, left, top) = (F64(unit) * 3, F64(shift), F64(shift) + F64(unit) * 0.3 + too_far)

  // The dot changes the page's scale, and so how the boxes are rounded.
  fitted = page.fit(design.parse("""
    line {shift},{shift} {left + size},{shift}
    line {left},{top} {left + size / 1.5 + too_big},{top}
    circle {dot},{dot} 0
    """))

  expect order.is_outline_of(figure_on(fitted, 1), figure_on(fitted, 2))
    == (too_big == 0 and too_far == 0)
}

// The box of a design's first piece, on a page that's 64 square. An edge at an odd tenth is then
// halfway between two steps.
fn box_of(piece: Str) -> Rect {
  figure_on(page.fit(design.parse("{piece}\ncircle 0,0 0\ncircle 64,64 0")), 1).box
}

// Whether each edge is the step that's nearest to the outermost of these points, on that page.
fn is_box_of(box: Rect, points: [Point]) -> Bool {
  Bounds { low, high } = Bounds.around(points)
  [(box.left, low.x), (box.top, low.y), (box.right, high.x), (box.bottom, high.y)].all(
    ((edge, due)) => F64(edge).is_near(10_000 + due / 64 * 100_000, 0.51)
  )
}

type Degrees = Int where 0 <= it <= 360

test "an arc's box is that of the true arc" (from: i16, sweep: Degrees, size: u8) {
  radius = F64(size) / 8
  points = List.filled_by(sweep + 1, at => {
    radians = F64(from + at).to_radians()
    geometry.point(32 + radius * radians.cos(), 32 + radius * radians.sin())
  })

  expect is_box_of(box_of("arc 32,32 {radius} {from} {from + sweep}"), points)
}

test "a curve's box is that of the true curve" (seed: u64) {
  var rng = random.new(seed)
  controls = List.filled_by(each(3, 4), _ => geometry.point(F64(rng.below(65)), F64(rng.below(65))))
  points = List.filled_by(4001, at => {
    (t, s) = (F64(at) / 4000, 1 - F64(at) / 4000)
    match controls {
      [a, b, c] => a * (s * s) + b * (2 * s * t) + c * (t * t)
      [a, b, c, d] => a * s.powi(3) + b * (3 * s * s * t) + c * (3 * s * t * t) + d * t.powi(3)
      else => panic("a curve has three or four points")
    }
  })

  expect is_box_of(box_of("curve {controls.map(at => "{at.x},{at.y}").join(" ")}"), points)
}

test "a circle, however it's written, has just the same box as the tile that it fills" (
  left: u8,
  top: u8,
  size: Length,
  from: Degrees,
) {
  tenths = List.filled_by(3, at => (F64(left + at * size) / 10, F64(top + at * size) / 10))
  [low, center, high] = tenths.map(((x, y)) => "{x},{y}") else panic("there are three")
  radius = F64(size) / 10
  circle = each("circle {center} {radius}", "arc {center} {radius} {from} {from + 360}")
  expect box_of(circle) == box_of("line {low} {high}")
}
