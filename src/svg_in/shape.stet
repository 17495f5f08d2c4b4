// Turns each kind of shape into its segments.
import ../geometry { Point, Span, point }
import ./arcs { Bend, Ellipse }
import ./decimals { add_points }
import ./document { Element }
import ./mistakes { Problem }
import ./numbers { Numbers, length }
import ./path_data
import ./segments { Segment }
import ./tracer { Tracer }

// These are named as their elements are. `lengths` lists the attributes that can have a unit.
pub table Kind | lengths: Str {
  path         | ""
  line         | "x1 y1 x2 y2"
  polyline     | ""
  polygon      | ""
  rect         | "x y width height rx ry"
  circle       | "cx cy r"
  ellipse      | "cx cy rx ry"
}

pub fn segments_of(kind: Kind, element: Element) -> List<Segment> {
  match kind {
    :path => path_data.read(element.get("d") else "")
    :line => [:cubic(Span.line(position(element, "x1", "y1"), position(element, "x2", "y2")))]
    :polyline => through_points(element, is_closed: false)
    :polygon => through_points(element, is_closed: true)
    :rect => rectangle(element)
    :circle => ellipse(position(element, "cx", "cy"), point(1, 1) * (size(element, "r") else 0.0))
    :ellipse => ellipse(position(element, "cx", "cy"), radii_of(element))
  }
}

pub fn position(element: Element, x: Str, y: Str) -> Point {
  point(length(element, x) else 0.0, length(element, y) else 0.0)
}

fn through_points(element: Element, is_closed: Bool) -> List<Segment> {
  var input = Numbers(element.get("points") else "", :bad_points), tracer = Tracer()
  if input.is_at_end() { return [] }
  tracer.move_to(input.point())
  while not input.is_at_end() { tracer.line_to(input.point()) }
  if is_closed { tracer.close() }
  tracer.finish()
}

// Returns none if it isn't given, or is `auto`.
fn size(element: Element, name: Str) -> F64? {
  if (try element.get(name)).trim().equals_no_case_ascii("auto") { return none }
  number = try length(element, name)
  if number < 0 { fail Problem.negative_size }
  number
}

// If only one is given, it's both.
fn radii_of(element: Element) -> Point {
  (across, down) = (size(element, "rx"), size(element, "ry"))
  point(across else down else 0.0, down else across else 0.0)
}

fn ellipse(center: Point, radii: Point) -> List<Segment> {
  if radii.x == 0 or radii.y == 0 { return [] }
  [:ellipse(Ellipse { center, across: point(radii.x, 0), down: point(0, radii.y) })]
}

fn rectangle(element: Element) -> List<Segment> {
  low = position(element, "x", "y")
  sides = point(size(element, "width") else 0.0, size(element, "height") else 0.0)
  wanted = radii_of(element)
  if sides.x == 0 or sides.y == 0 { return [] }
  radii = if wanted.x == 0 or wanted.y == 0 { point(0, 0) } else { wanted.min(sides / 2.0) }

  // The straight sides run between the inner corners. Where those meet, there's no side.
  high = add_points(low, sides)
  inner_low = add_points(low, radii)
  inner_high = add_points(inner_low, add_points(sides, radii * -2.0))
  bend = Bend { radii, degrees: 0, is_large: false, is_clockwise: true }
  var tracer = Tracer()
  tracer.move_to(point(inner_low.x, low.y))
  for (side_end, corner_end) in [
    (point(inner_high.x, low.y), point(high.x, inner_low.y)),
    (point(high.x, inner_high.y), point(inner_high.x, high.y)),
    (point(inner_low.x, high.y), point(low.x, inner_high.y)),
    (point(low.x, inner_low.y), point(inner_low.x, low.y)),
  ] {
    tracer.line_to(side_end)
    tracer.arc_to(bend, corner_end)
  }

  tracer.finish()
}
