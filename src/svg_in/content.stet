// Decides what one element adds to the drawing.
import ./display
import ./document { Element }
import ./numbers
import ./segments { Segment }
import ./shape
import ./transforms { Transform }

// Each transform is the element's own.
pub type Content =
  | nothing
  | left_out(why: Text)  // though it would show
  | group(Transform)
  | shape(Transform, List<Segment>)

// Besides shapes and groups, these are all that show. Inkscape has written text as a flowRoot.
const unreadable: List<Text> = [
  "text", "textArea", "flowRoot", "image", "svg", "switch", "foreignObject", "video", "animation",
  "canvas", "iframe", "mesh",
]

pub fn of(element: Element, is_outer: Bool) -> Content {
  if not element.is_svg or display.is_none(element) { return :nothing }
  if is_outer or element.name is "g" | "a" {
    return :group(transform_of(element) else return :nothing)
  }

  if unreadable.has(element.name) { return :left_out("it isn't a shape that can be read") }
  kind = shape.Kind.from_name(element.name) else return :nothing
  if other_unit(element, kind.lengths) is some(why) { return :left_out(why) }
  transform = transform_of(element) else return :nothing
  :shape(transform, shape.segments_of(kind, element))
}

fn transform_of(element: Element) -> Transform? {
  transforms.read(element.get("transform") else "")
}

// `names` has spaces between them.
fn other_unit(element: Element, names: Str) -> Text? {
  name = try names.words().first_where(one => numbers.has_other_unit(element.get(one) else ""))
  "its {name} has a unit other than px"
}
