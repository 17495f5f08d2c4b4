// Reads an SVG's XML as a list of elements. It's flat, so any depth of nesting is safe.
import scan
import ../design
import ./entities
import ./mistakes { Mistake }
import ./tags { Fault, Tag, Token }

const svg_namespace = "http://www.w3.org/2000/svg"
const xlink_namespace = "http://www.w3.org/1999/xlink"

pub data Element {
  name: Text,
  is_svg: Bool,  // and not from another namespace, as a drawing program's own elements are
  line: Int,
  attributes: List<(Text, Text)>,
  children: List<Size> = [],  // their positions in the list
}

pub fn Element.get(self, name: Str) -> Str? {
  for (key, value) in @attributes {
    if key == name { return value }
  }

  none
}

// Returns the elements in the file's order, so the outer `svg` is first.
pub fn read(source: Str) -> List<Element> {
  text = entities.fill_in(design.plain_text(source))
  var input = scan.new(text), tree = Tree {}, line = 1
  while not input.is_at_end() {
    start = input.offset()
    is_start_tag = input.rest.bytes is ['<', next, ..] and next is not '/' | '!' | '?'
    tree.add(tags.next(edit input), line) catch Fault(fault) {
      fail broken(fault, line, if is_start_tag { none } else { tree.open_line() })
    }

    line += input.text_since(start).count("\n")
  }

  if tree.elements.is_empty() or not tree.open.is_empty() {
    fail broken(:cut_short, line, tree.open_line())
  }

  tree.elements
}

// A fault in a start tag belongs to that element, and any other to the element that's still open.
fn broken(fault: Fault, line: Int, open_line: Int?) -> Mistake {
  place = if open_line is some(other) and other != line { ", on line {line}" } else { "" }
  Mistake { line: open_line else line, message: "broken XML: {fault.message}{place}" }
}

// An element whose end tag is still to come, and the prefixes that it gives namespaces to.
data Open { at: Size, name: Text, prefixes: List<Text> }

// The elements that have been read so far.
type Tree {
  elements: List<Element> = [],
  open: List<Open> = [],
  namespaces: Map<Text, List<Text>> = Map(),  // for each prefix, with the innermost last
  outer_namespace: Text = "",
}

fn Tree.open_line(self) -> Int? { @open.last().map(open => @elements[open.at].line) }

fn Tree.add(edit self, token: Token, line: Int) {
  match token {
    :start(tag) => {
      @start(tag, line)
      if tag.is_empty { @end(tag.name) }
    }
    :end(name) => @end(name)
    :text => if @open.is_empty() { fail Fault.misplaced }
    :declaration => if not @elements.is_empty() { fail Fault.misplaced }
    :ignored => {}
  }
}

fn Tree.start(edit self, tag: Tag, line: Int) {
  prefixes = @declare_namespaces(tag)
  (namespace, name) = @resolve(tag.name)
  at = @elements.size
  if @open.last() is some(parent) {
    @elements[parent.at].children.push(at)
  } else if at > 0 {
    fail Fault.misplaced
  } else if name == "svg" and (namespace == svg_namespace or namespace == "") {
    @outer_namespace = namespace
  } else {
    fail Mistake { line, message: "the outer element isn't SVG's <svg>" }
  }

  is_svg = namespace == svg_namespace or namespace == @outer_namespace
  @elements.push(Element { name, is_svg, line, attributes: @attributes_of(tag) })
  @open.push(Open { at, name: tag.name, prefixes })
}

fn Tree.end(edit self, name: Str) {
  if @open.last()?.name != name { fail Fault.wrong_end_tag }
  closed = @open.pop() else panic("its name matched")
  for prefix in closed.prefixes { _ = @namespaces.get_or_insert(prefix, []).pop() }
}

// Returns the prefixes. The one for names that have none is empty.
fn Tree.declare_namespaces(edit self, tag: Tag) -> List<Text> {
  var prefixes = List<Text>()
  for key, value in tag.attributes {
    ("xmlns", prefix) = key.cut(':') else continue
    prefixes.push(prefix else "")
    @namespaces.get_or_insert(prefix else "", []).push(value)
  }

  prefixes
}

// Returns a name's namespace, and the name without its prefix.
fn Tree.resolve(self, name: Str) -> (Text, Text) {
  (prefix, some(rest)) = name.cut(':') else return (@namespace_of("") else "", name)
  if prefix is "xml" | "xmlns" { return (prefix, rest) }  // These are never declared.
  (@namespace_of(prefix) else fail Fault.unknown_prefix, rest)
}

fn Tree.namespace_of(self, prefix: Str) -> Text? { (try @namespaces.get(prefix)).last() }

// Keeps SVG's own attributes, which have no prefix, and XLink's, whatever theirs is.
fn Tree.attributes_of(self, tag: Tag) -> List<(Text, Text)> {
  var kept = List<(Text, Text)>()
  for key, value in tag.attributes {
    if not key.contains(":") {
      kept.push((key, value))
      continue
    }

    (namespace, name) = @resolve(key)
    if namespace == xlink_namespace { kept.push(("xlink:{name}", value)) }
  }

  kept
}

// The position of the first element with each id.
pub type Ids = Map<Text, Size>

pub fn ids(elements: [Element]) -> Ids {
  var found = Ids()
  for at, element in elements {
    if element.get("id") is some(id) and not found.has(id) { found[id] = at }
  }

  found
}
