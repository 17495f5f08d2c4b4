import math { tau }

test "an arc stays on its circle, and has the right length" (from: i16, sweep: u16) {
  degrees = F64(sweep % 361)
  center = point(3, -4)
  points = flatten(arc(center, 100, F64(from), degrees))

  expect points.all(on_arc => distance(center, on_arc).is_near(100, 0.03))
  expect polyline_length(points).is_near(100 * tau * degrees / 360, 0.1)
}

test "an arc runs clockwise from three o'clock" {
  [quarter] = arc(point(0, 0), 10, 0, 90) else panic("a quarter turn is one span")
  expect distance(quarter.start, point(10, 0)) < 1e-9
  expect distance(quarter.end, point(0, 10)) < 1e-9
}

test "a direction can be exact at each quarter turn, and is otherwise left as it is" {
  expect [0.0, 90.0, -180.0, 630.0].map(direction_exact_at_quarters)
    == [point(1, 0), point(0, 1), point(-1, 0), point(0, -1)]
  expect direction_exact_at_quarters(30) == unrounded_direction(30)
}

test "a quadratic curve gets halfway to its control point" {
  span = Span.quadratic(point(0, 0), point(3, 6), point(6, 0))
  expect distance(span.at(0.5), point(3, 3)) < 1e-9
}

test "a control point is passed over within a hundredth of the farthest, or 1.5 if it's the only one" {
  (start, far) = (point(0, 0), point(100, 0))
  cubic = Span { start, start_handle: point(0, 0.99), end_handle: far, end: point(50, 50) }
  expect cubic.direction_at_start() == point(1, 0)
  expect Span { ..cubic, start_handle: point(0, 1.01) }.direction_at_start().y > 0.999

  expect Span.quadratic(start, point(0, 1.49), far).direction_at_start().x > 0.999
  expect Span.quadratic(start, point(0, 1.51), far).direction_at_start().y > 0.999
}

test "a polyline crosses the gap between two spans" {
  spans = [Span.line(point(0, 0), point(3, 4)), Span.line(point(3, 5), point(3, 7))]
  expect polyline_length(flatten(spans)) == 8
  expect flatten(reversed(spans)) == flatten(spans).reversed()
  expect Bounds.around(flatten(spans)) == Bounds { low: point(0, 0), high: point(3, 7) }
}

test "an area is positive clockwise, and the halves of a bow tie cancel" {
  (a, b, c, d) = (point(1, 1), point(5, 1), point(5, 4), point(1, 4))
  expect signed_area([a, b, c, d, a]) == 12
  expect signed_area([a, d, c, b]) == -12
  expect signed_area([a, c, b, d, a]) == 0
}
