import ../geometry { Bounds, distance }

type Radius = Int where 1 <= it <= 100
type Sweep = Int where 1 <= it <= 359

test "an arc between two points of an ellipse follows that ellipse, and has its true box" (
  across: Radius,
  down: Radius,
  tilt: i16,
  from: i16,
  sweep: Sweep,
  is_clockwise: Bool,
) {
  // Many turns would lose digits as radians, and an exact half of an ellipse magnifies that.
  radians = F64(Int(tilt).floor_mod(360)).to_radians()
  (cos, sin) = (radians.cos(), radians.sin())
  radii = point(F64(across), F64(down))
  due = List.filled_by(10 * sweep + 1, step => {
    t = (F64(from) + F64(if is_clockwise { step } else { -step }) / 10).to_radians()
    (x, y) = (radii.x * t.cos(), radii.y * t.sin())
    point(x * cos - y * sin, x * sin + y * cos)
  })

  bend = Bend { radii, degrees: F64(tilt), is_large: sweep > 180, is_clockwise }
  spans = Arc.between(due[0], due[due.size - 1], bend).spans()
  points = geometry.flatten(spans)
  expect points[0] == due[0] and points.last() == due.last()
  expect points.all(at => {
    point(at.x * cos + at.y * sin, at.y * cos - at.x * sin).over(radii).length().is_near(1, 4e-4)
  })

  expect (geometry.polyline_length(points) / geometry.polyline_length(due)).is_near(1, 1e-3)
  (box, true_box) = (Bounds.around(spans.flat_map(span => span.outermost())), Bounds.around(due))
  expect distance(box.low, true_box.low) < 1e-4 and distance(box.high, true_box.high) < 1e-4
}

test "radii that are too small grow until they reach" {
  radii = point(2, 1) * each(1.0, 1e-300)
  bend = Bend { radii, degrees: 0, is_large: each(false, true), is_clockwise: true }
  [rise, _] = Arc.between(point(0, 0), point(20, 0), bend).spans() else panic("it's a half")
  expect distance(rise.end, point(10, -5)) < 1e-9
}

test "an arc with a huge radius is all but straight" {
  bend = Bend {
    radii: point(1, 1) * each(1e15, 1e300),
    degrees: 0,
    is_large: false,
    is_clockwise: true,
  }

  [span] = Arc.between(point(1, 1), point(4, 7), bend).spans() else panic("it's short")
  expect distance(span.start_handle, point(2, 3)) < 1e-9
  expect distance(span.end_handle, point(3, 5)) < 1e-9
}
