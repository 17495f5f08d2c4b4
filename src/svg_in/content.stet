// Decides what one element adds to the drawing.
import ./display
import ./document { Element, Ids }
import ./mistakes { Problem }
import ./numbers
import ./segments { Segment }
import ./shape
import ./transforms { Transform }

// Each transform is the element's own.
pub type Content =
  | nothing
  | left_out(why: Text)  // though it would show
  | group(Transform)
  | one_of(Transform, child: Size?)  // a switch, and the child that it draws
  | shape(Transform, List<Segment>)
  | copy_of(Transform, original: Size)

// Besides shapes and groups, these are all that show. Inkscape has written text as a flowRoot.
const unreadable: List<Text> = [
  "text", "textArea", "flowRoot", "image", "svg", "foreignObject", "video", "animation",
  "canvas", "iframe", "mesh",
]

pub fn of(elements: [Element], ids: Ids, at: Size) -> Content {
  element = elements[at]
  if not element.is_svg or display.is_none(element) { return :nothing }
  if at == 0 or element.name is "g" | "a" {
    return :group(transform_of(element) else return :nothing)
  }

  if element.name == "switch" {
    return :one_of(transform_of(element) else return :nothing, chosen_by(element, elements))
  }

  if element.name == "use" { return copy_by(element, elements, ids) }
  if unreadable.has(element.name) { return :left_out("it isn't a shape that can be read") }
  kind = shape.Kind.from_name(element.name) else return :nothing
  if other_unit(element, kind.lengths) is some(why) { return :left_out(why) }
  transform = transform_of(element) else return :nothing
  :shape(transform, shape.segments_of(kind, element))
}

// As in a browser, a child that's hidden is still chosen, and then the switch draws nothing.
fn chosen_by(switch: Element, elements: [Element]) -> Size? {
  switch.children.first_where(child => {
    can_show(elements[child]) and elements[child].get("requiredExtensions") is none
  })
}

fn can_show(element: Element) -> Bool {
  is_container = element.name is "g" | "a" | "switch" | "use"
  is_shape = shape.Kind.from_name(element.name) is not none
  element.is_svg and (is_container or is_shape or unreadable.has(element.name))
}

fn copy_by(use: Element, elements: [Element], ids: Ids) -> Content {
  if other_unit(use, "x y") is some(why) { return :left_out(why) }
  transform = transform_of(use) else return :nothing
  at = named_by(use, ids) else fail Problem.dangling_use
  original = elements[at]
  if original.is_svg and original.name == "symbol" and not display.is_none(original) {
    return :left_out("it copies a <symbol>")
  }

  :copy_of(transform.around(transforms.translation(shape.position(use, "x", "y"))), at)
}

// A link is a URL, so its id may be escaped.
fn named_by(use: Element, ids: Ids) -> Size? {
  link = try (use.get("href") else use.get("xlink:href"))
  id = try link.trim().strip_prefix("#")
  ids.get(id) else ids.get(try id.percent_decode())
}

fn transform_of(element: Element) -> Transform? {
  transforms.read(element.get("transform") else "")
}

// `names` has spaces between them.
fn other_unit(element: Element, names: Str) -> Text? {
  name = try names.words().first_where(one => numbers.has_other_unit(element.get(one) else ""))
  "its {name} has a unit other than px"
}
