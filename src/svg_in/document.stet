// Reads an SVG's XML as a list of elements. It's flat, so any depth of nesting is safe.
import scan
import xml
import ./entities
import ./mistakes { Mistake }

const svg_namespace = "http://www.w3.org/2000/svg"
const xlink_namespace = "http://www.w3.org/1999/xlink"

pub data Element {
  name: Text,
  is_svg: Bool,  // and not from another namespace, as a drawing program's own elements are
  line: Int,
  attributes: List<(Text, Text)>,
  children: List<Size> = [],  // their positions in the list
}

pub fn Element.get(self, name: Str) -> Str? {
  for (key, value) in @attributes {
    if key == name { return value }
  }

  none
}

// Returns the elements in the file's order, so the outer `svg` is first.
pub fn read(source: Str) -> List<Element> {
  text = entities.fill_in(source.replace("\r\n", "\n").replace("\r", "\n"))
  lines = scan.LineIndex.new(text)

  // Nothing in a file can outnumber its bytes, so these limits refuse nothing.
  limits = xml.Limits { max_depth: text.size, max_attributes: text.size, skip_doctype: true }
  var reader = xml.new_reader(text, limits)
  var elements = List<Element>(), open = List<Size>(), outer_namespace = ""
  loop {
    event = reader.next() catch e {
      fail broken(e, text, open.last().map(at => elements[at].line))
    }

    match event else break {
      :open => {
        tag = reader.start_tag()
        line = lines.line_at(reader.tag_offset())
        if open.last() is some(parent) {
          elements[parent].children.push(elements.size)
        } else if tag.name == "svg" and (tag.uri == svg_namespace or tag.uri == "") {
          outer_namespace = tag.uri
        } else {
          fail Mistake { line, message: "the outer element isn't SVG's <svg>" }
        }

        open.push(elements.size)
        is_svg = tag.uri == svg_namespace or tag.uri == outer_namespace
        elements.push(Element { name: tag.name, is_svg, line, attributes: attributes_of(tag) })
      }
      :close => _ = open.pop()
      :text => {}
    }
  }

  elements
}

fn attributes_of(tag: xml.StartTag) -> List<(Text, Text)> {
  var kept = List<(Text, Text)>()
  for one in tag.attributes {
    if one.uri == "" { kept.push((one.name, one.value)) }
    if one.uri == xlink_namespace { kept.push(("xlink:{one.name}", one.value)) }
  }

  kept
}

// The position of the first element with each id.
pub type Ids = Map<Text, Size>

pub fn ids(elements: [Element]) -> Ids {
  var found = Ids()
  for at, element in elements {
    if element.get("id") is some(id) and not found.has(id) { found[id] = at }
  }

  found
}

// A fault in a start tag belongs to that element, and any other to the element that's still open.
fn broken(error: xml.ParseError, text: Str, open_line: Int?) -> Mistake {
  rest = text.bytes[(error.offset else text.size)..]
  is_in_start_tag = rest is ['<', next, ..] and next is not '/' | '!' | '?'
  line = if is_in_start_tag { error.line } else { open_line else error.line }
  Mistake { line, message: "broken XML: {error}" }
}
