// The parts of a shape, in its own units. Each becomes one piece.
import ../geometry { Point, Span }
import ./arcs { Arc, Ellipse }
import ./transforms { Transform }

pub type Segment =
  | cubic(Span)  // or a line
  | quadratic(start: Point, control: Point, end: Point)
  | arc(Arc)
  | ellipse(Ellipse)

pub fn Segment.spans(self) -> List<Span> {
  match self {
    :cubic(span) => [span]
    :quadratic(start, control, end) => [Span.quadratic(start, control, end)]
    :arc(arc) => arc.spans()
    :ellipse(ellipse) => ellipse.spans()
  }
}

// This comes before `spans`, so that a curve is just the one that would be typed in its new place,
// and an arc is cut where it's outermost on the page.
pub fn Segment.transformed(self, by: Transform) -> Segment {
  match self {
    :cubic(span) => :cubic(Span {
      start: by.place(span.start),
      start_handle: by.place(span.start_handle),
      end_handle: by.place(span.end_handle),
      end: by.place(span.end),
    })
    :quadratic(start, control, end) => :quadratic(by.place(start), by.place(control), by.place(end))
    :arc(arc) => :arc(Arc {
      start: by.place(arc.start),
      end: by.place(arc.end),
      outward: by.stretch(arc.outward),
      onward: by.stretch(arc.onward),
      sweep: arc.sweep,
    })
    :ellipse(ellipse) => :ellipse(Ellipse {
      center: by.place(ellipse.center),
      across: by.stretch(ellipse.across),
      down: by.stretch(ellipse.down),
    })
  }
}

pub fn Segment.has_length(self) -> Bool {
  match self {
    :cubic(span) => span.controls().any(control => control != span.start)
    :quadratic(start, control, end) => control != start or end != start
    :arc(arc) => arc.end != arc.start
    :ellipse(_) => true
  }
}

pub fn Segment.length(self) -> F64 {
  geometry.polyline_length_at_any_scale(geometry.flatten(@spans()))
}

// The same segment, with its end moved a little, or none if that leaves it no length. A line stays
// straight.
pub fn Segment.ending_at(self, end: Point) -> Segment? {
  moved: Segment = match self {
    :cubic(span) => {
      end_handle = if span.end_handle == span.end { end } else { span.end_handle }
      :cubic(Span { ..span, end_handle, end })
    }
    :quadratic(start, control, _) => :quadratic(start, control, end)
    :arc(arc) => :arc(Arc { ..arc, end })
    :ellipse(_) => panic("an ellipse isn't part of a path")
  }

  // An arc that went a long way round, and not just from one end to the other, becomes a loop.
  is_loop = self is :arc(arc) and @length() > 2 * geometry.distance_at_any_scale(arc.start, arc.end)
  if moved.has_length() or is_loop { moved } else { none }
}
