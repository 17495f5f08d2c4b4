// The parts of a shape's outline, in its own units. Each becomes one piece.
import ../geometry { Point, Span }
import ./arcs { Arc, Ellipse }

pub type Segment =
  | cubic(Span)  // or a line
  | quadratic(start: Point, control: Point, end: Point)
  | arc(Arc)
  | ellipse(Ellipse)

pub fn Segment.spans(self) -> List<Span> {
  match self {
    :cubic(span) => [span]
    :quadratic(start, control, end) => [Span.quadratic(start, control, end)]
    :arc(arc) => arc.spans()
    :ellipse(ellipse) => ellipse.spans()
  }
}

pub fn Segment.has_length(self) -> Bool {
  match self {
    :cubic(span) => span.controls().any(control => control != span.start)
    :quadratic(start, control, end) => control != start or end != start
    :arc(arc) => arc.end != arc.start
    :ellipse(_) => true
  }
}

// A shape's own units can be too large or too small to square, so this uses hypot.
pub fn distance(a: Point, b: Point) -> F64 { (b.x - a.x).hypot(b.y - a.y) }

pub fn Segment.length(self) -> F64 {
  points = geometry.flatten(@spans())
  var length = 0.0
  for at in 1..points.size { length += distance(points[at - 1], points[at]) }
  length
}

// The same segment, with its end moved a little. A line stays straight.
pub fn Segment.ending_at(self, end: Point) -> Segment {
  match self {
    :cubic(span) => {
      end_handle = if span.end_handle == span.end { end } else { span.end_handle }
      :cubic(Span { ..span, end_handle, end })
    }
    :quadratic(start, control, _) => :quadratic(start, control, end)
    :arc(arc) => :arc(Arc { ..arc, end })
    :ellipse(_) => panic("an ellipse isn't part of a path")
  }
}
