// Turns each kind of shape into the segments of its outline.
import ../geometry { Point, Span, point }
import ./document { Element }
import ./numbers { Numbers, length }
import ./outline { Outline }
import ./path_data
import ./segments { Segment }

// These are named as their elements are.
pub type Kind = path | line | polyline | polygon

pub fn segments_of(kind: Kind, element: Element) -> List<Segment> {
  match kind {
    :path => path_data.read(element.get("d") else "")
    :line => [:cubic(Span.line(position(element, "x1", "y1"), position(element, "x2", "y2")))]
    :polyline => through_points(element, is_closed: false)
    :polygon => through_points(element, is_closed: true)
  }
}

fn position(element: Element, x: Str, y: Str) -> Point {
  point(length(element, x) else 0.0, length(element, y) else 0.0)
}

fn through_points(element: Element, is_closed: Bool) -> List<Segment> {
  var input = Numbers(element.get("points") else "", :bad_points), traced = Outline()
  if input.is_at_end() { return [] }
  traced.move_to(input.point())
  while not input.is_at_end() { traced.line_to(input.point()) }
  if is_closed { traced.close() }
  traced.finish()
}
