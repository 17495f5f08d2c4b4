// Decides what one element adds to the drawing.
import ./document { Element }
import ./segments { Segment }
import ./shape
import ./transforms { Transform }

// Each transform is the element's own.
pub type Content = nothing | group(Transform) | shape(Transform, List<Segment>)

pub fn of(element: Element, is_outer: Bool) -> Content {
  if not element.is_svg { return :nothing }
  if is_outer or element.name is "g" | "a" {
    return :group(transform_of(element) else return :nothing)
  }

  kind = shape.Kind.from_name(element.name) else return :nothing
  transform = transform_of(element) else return :nothing
  :shape(transform, shape.segments_of(kind, element))
}

fn transform_of(element: Element) -> Transform? {
  transforms.read(element.get("transform") else "")
}
