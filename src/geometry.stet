// Points, boxes and Bézier curves. As in SVG, x grows to the right and y grows downward.
import vectors { Vec2, vec2 }

pub type Point = Vec2<F64>

pub fn point(x: F64, y: F64) -> Point { vec2(x, y) }

pub fn distance(a: Point, b: Point) -> F64 { (b - a).length() }

// This is for a design's own units, which can be too large or too small to square. Its last digit
// can differ from that of `distance`, so swapping one for the other could change how a tie goes.
pub fn distance_at_any_scale(a: Point, b: Point) -> F64 { (b.x - a.x).hypot(b.y - a.y) }

// Returns exactly `a` if both points are the same, so a dot never grows by rounding.
pub fn between(a: Point, b: Point, share: F64) -> Point { a + (b - a) * share }

// Rounds a measurement. The first rounding drops the arithmetic's noise, which could otherwise tip
// two equal ones to different sides of a half.
pub fn nearest_step(steps: F64) -> F64 { steps.round_to(3).round() }

pub fn polyline_length(points: [Point]) -> F64 { length_by(points, distance) }

pub fn polyline_length_at_any_scale(points: [Point]) -> F64 {
  length_by(points, distance_at_any_scale)
}

fn length_by(points: [Point], measure: fn(Point, Point) -> F64) -> F64 {
  var length = 0.0
  for at in 1..points.size { length += measure(points[at - 1], points[at]) }
  length
}

// The area inside a closed polyline, which is positive if it goes round clockwise, as it's seen on
// the page. If it crosses itself, each part counts once for each turn around it, with that sign.
pub fn signed_area(points: [Point]) -> F64 {
  var doubled = 0.0
  for at in 2..points.size {
    doubled += (points[at - 1] - points[0]).cross(points[at] - points[0])
  }

  doubled / 2
}

pub fn is_clockwise(points: [Point]) -> Bool { signed_area(points) > 0 }

pub data Bounds { low: Point, high: Point }

pub fn Bounds.around(points: [Point]) -> Bounds {
  require points.size > 0

  var low = points[0], high = points[0]
  for each_point in points {
    low = low.min(each_point)
    high = high.max(each_point)
  }

  Bounds { low, high }
}

// A cubic Bézier curve. It's a straight line if each handle lies on its own end.
pub data Span { start: Point, start_handle: Point, end_handle: Point, end: Point }

pub fn Span.line(start: Point, end: Point) -> Span {
  Span { start, start_handle: start, end_handle: end, end }
}

pub fn Span.quadratic(start: Point, control: Point, end: Point) -> Span {
  Span {
    start,
    start_handle: between(start, control, 2.0 / 3.0),
    end_handle: between(end, control, 2.0 / 3.0),
    end,
  }
}

pub fn Span.is_line(self) -> Bool { @start_handle == @start and @end_handle == @end }

pub fn Span.controls(self) -> [Point; 4] { [@start, @start_handle, @end_handle, @end] }

pub fn Span.reversed(self) -> Span {
  Span { start: @end, start_handle: @end_handle, end_handle: @start_handle, end: @start }
}

pub fn Span.at(self, t: F64) -> Point {
  first = between(@start, @start_handle, t)
  middle = between(@start_handle, @end_handle, t)
  last = between(@end_handle, @end, t)
  between(between(first, middle, t), between(middle, last, t), t)
}

// Returns a unit vector, or zero for a dot. A handle that's almost on its end is passed over, since
// it says nothing about where the curve is seen to go.
pub fn Span.direction_at_start(self) -> Point {
  offsets = @controls().map(control => control - @start)
  farthest = offsets.max_by(offset => offset.length()) else panic("there are four")
  toward = offsets.first_where(offset => offset.length() > farthest.length() / 100) else farthest
  toward.normalize_or_zero()
}

// How many chords, at even steps of t, keep this close to the span. A chord strays by at most an
// eighth of the span's acceleration, times the square of its step.
pub fn Span.chords_within(self, tolerance: F64) -> Int {
  if @is_line() { return 1 }
  (first, middle, last) = (@start_handle - @start, @end_handle - @start_handle, @end - @end_handle)
  acceleration = 6 * max(distance(first, middle), distance(middle, last))
  max((acceleration / 8 / tolerance).sqrt().ceil().to_int() else panic("it's on the page"), 1)
}

// Returns the span's ends, and each point where it turns back, across or down. The box around those
// is the box around the span.
pub fn Span.outermost(self) -> List<Point> {
  var points: List<Point> = [@start, @end]
  if @is_line() { return points }

  (first, middle, last) = (@start_handle - @start, @end_handle - @start_handle, @end - @end_handle)
  for t in standstills(first.x, middle.x, last.x) + standstills(first.y, middle.y, last.y) {
    points.push(@at(t))
  }

  points
}

// Returns each t between 0 and 1 at which a coordinate stands still, given how much it changes from
// each control to the next. Its speed goes as a t² + 2 b t + c.
fn standstills(first: F64, middle: F64, last: F64) -> List<F64> {
  (a, b, c) = (first - 2 * middle + last, middle - first, first)
  discriminant = b * b - a * c
  if discriminant < 0 { return [] }

  // This form stays accurate where a is almost 0, as it is for a curve with one control point. A
  // division by 0 gives no number between 0 and 1.
  q = if b < 0 { discriminant.sqrt() - b } else { -discriminant.sqrt() - b }
  [q / a, c / q].filter(t => 0 < t < 1)
}

// The same spans, drawn from the other end.
pub fn reversed(spans: [Span]) -> List<Span> { spans.reversed().map(span => span.reversed()) }

// With this many chords, a quarter circle's length is off by about one part in 40,000.
const chords_per_curve = 64

// Returns a polyline that follows the spans, and goes straight across any gap between two of them.
pub fn flatten(spans: [Span]) -> List<Point> {
  var points = List<Point>()
  for span in spans {
    points.push(span.start)
    if not span.is_line() {
      for chord in 1..chords_per_curve { points.push(span.at(F64(chord) / F64(chords_per_curve))) }
    }

    points.push(span.end)
  }

  points
}

// A span that's any shorter would have no clear direction.
const least_sweep_degrees = 0.001

// Returns part of a circle. Angles are in degrees, clockwise from three o'clock.
//
// A span bulges a little between its ends. So the arc is cut at the circle's top, bottom and sides,
// which keeps its box true.
pub fn arc(center: Point, radius: F64, from: F64, sweep: F64) -> List<Span> {
  require 0.0 <= sweep <= 360.0

  start = from.floor_mod(360.0)
  end = start + sweep
  quarters = List.filled_by(8, quarter => 90 * F64(quarter))
  cuts = [start]
    + quarters.filter(at => start + least_sweep_degrees < at < end - least_sweep_degrees)
    + [end]
  List.filled_by(cuts.size - 1, at => arc_span(center, radius, cuts[at], cuts[at + 1]))
}

fn arc_span(center: Point, radius: F64, from: F64, to: F64) -> Span {
  handle = radius * 4.0 / 3.0 * ((to - from).to_radians() / 4.0).tan()
  (outward_at_start, outward_at_end) = (unrounded_direction(from), unrounded_direction(to))
  (start, end) = (center + outward_at_start * radius, center + outward_at_end * radius)
  Span {
    start,
    start_handle: start + outward_at_start.perpendicular() * handle,
    end_handle: end - outward_at_end.perpendicular() * handle,
    end,
  }
}

// Returns the cosine and the sine. At a quarter turn, the one that should be 0 may be just off it.
// A typed arc keeps that noise, since ties between pieces are settled by their very coordinates.
fn unrounded_direction(degrees: F64) -> Point {
  radians = degrees.floor_mod(360.0).to_radians()
  point(radians.cos(), radians.sin())
}

pub fn direction_exact_at_quarters(degrees: F64) -> Point {
  unit = unrounded_direction(degrees)
  if degrees.floor_mod(360.0).floor_mod(90.0) == 0 { unit.map(part => part.round()) } else { unit }
}
