// Points, boxes and Bézier curves. As in SVG, x grows to the right and y grows downward.
import vectors { Vec2, vec2 }

pub type Point = Vec2<F64>

pub fn point(x: F64, y: F64) -> Point { vec2(x, y) }

pub fn distance(a: Point, b: Point) -> F64 { (b - a).length() }

// Returns exactly `a` if both points are the same, so a dot never grows by rounding.
pub fn between(a: Point, b: Point, share: F64) -> Point { a + (b - a) * share }

pub fn polyline_length(points: [Point]) -> F64 {
  var length = 0.0
  for at in 1..points.size { length += distance(points[at - 1], points[at]) }
  length
}

// The area inside a closed polyline, which is positive if it goes round clockwise, as it's seen on
// the page. If it crosses itself, each part counts once for each turn around it, with that sign.
pub fn signed_area(points: [Point]) -> F64 {
  var doubled = 0.0
  for at in 2..points.size {
    doubled += (points[at - 1] - points[0]).cross(points[at] - points[0])
  }

  doubled / 2
}

pub fn is_clockwise(points: [Point]) -> Bool { signed_area(points) > 0 }

pub data Bounds { low: Point, high: Point }

pub fn Bounds.around(points: [Point]) -> Bounds {
  require points.size > 0

  var low = points[0], high = points[0]
  for each_point in points {
    low = low.min(each_point)
    high = high.max(each_point)
  }

  Bounds { low, high }
}

// A cubic Bézier curve. It's a straight line if each handle lies on its own end.
pub data Span { start: Point, start_handle: Point, end_handle: Point, end: Point }

pub fn Span.line(start: Point, end: Point) -> Span {
  Span { start, start_handle: start, end_handle: end, end }
}

pub fn Span.quadratic(start: Point, control: Point, end: Point) -> Span {
  Span {
    start,
    start_handle: between(start, control, 2.0 / 3.0),
    end_handle: between(end, control, 2.0 / 3.0),
    end,
  }
}

pub fn Span.is_line(self) -> Bool { @start_handle == @start and @end_handle == @end }

pub fn Span.controls(self) -> [Point; 4] { [@start, @start_handle, @end_handle, @end] }

pub fn Span.reversed(self) -> Span {
  Span { start: @end, start_handle: @end_handle, end_handle: @start_handle, end: @start }
}

pub fn Span.at(self, t: F64) -> Point {
  first = between(@start, @start_handle, t)
  middle = between(@start_handle, @end_handle, t)
  last = between(@end_handle, @end, t)
  between(between(first, middle, t), between(middle, last, t), t)
}

// Returns a unit vector, or zero for a dot. A handle that's almost on its end is passed over, since
// it says nothing about where the curve is seen to go.
pub fn Span.direction_at_start(self) -> Point {
  offsets = @controls().map(control => control - @start)
  farthest = offsets.max_by(offset => offset.length()) else panic("there are four")
  toward = offsets.first_where(offset => offset.length() > farthest.length() / 100) else farthest
  toward.normalize_or_zero()
}

// The same spans, drawn from the other end.
pub fn reversed(spans: [Span]) -> List<Span> { spans.reversed().map(span => span.reversed()) }

// With this many chords, a quarter circle's length is off by about one part in 40,000.
const chords_per_curve = 64

// Returns a polyline that follows the spans, and goes straight across any gap between two of them.
pub fn flatten(spans: [Span]) -> List<Point> {
  var points = List<Point>()
  for span in spans {
    points.push(span.start)
    if not span.is_line() {
      for chord in 1..chords_per_curve { points.push(span.at(F64(chord) / F64(chords_per_curve))) }
    }

    points.push(span.end)
  }

  points
}

// Returns part of a circle, as spans of at most a quarter turn each. Angles are in degrees,
// clockwise from three o'clock.
pub fn arc(center: Point, radius: F64, from: F64, sweep: F64) -> List<Span> {
  require 0.0 <= sweep <= 360.0

  count = max((sweep / 90.0).ceil().to_int(0, 4) else panic("a turn has four quarters"), 1)
  step = sweep / F64(count)
  handle = radius * 4.0 / 3.0 * (step.to_radians() / 4.0).tan()
  List.filled_by(count, index => {
    outward_at_start = direction(from + step * F64(index))
    outward_at_end = direction(from + step * F64(index + 1))
    start = center + outward_at_start * radius
    end = center + outward_at_end * radius
    Span {
      start,
      start_handle: start + outward_at_start.perpendicular() * handle,
      end_handle: end - outward_at_end.perpendicular() * handle,
      end,
    }
  })
}

fn direction(degrees: F64) -> Point {
  radians = degrees.floor_mod(360.0).to_radians()
  point(radians.cos(), radians.sin())
}
