// Finds the pieces of a design that was saved as an SVG.
import ../design { Piece }
import ./document
import ./mistakes { Mistake }
import ./shape

// Whether the first character, after any byte order mark and white space, is `<`.
pub fn is_svg(text: Str) -> Bool { text.trim_prefix("\u{feff}").trim_start().starts_with("<") }

pub fn read(text: Str) -> List<Piece> {
  elements = document.read(text)
  var pieces = List<Piece>(), waiting: List<Size> = [0]
  while waiting.pop() is some(at) {
    element = elements[at]
    if not element.is_svg { continue }
    if at == 0 or element.name is "g" | "a" {
      waiting.append(element.children.reversed())
    } else if shape.Kind.from_name(element.name) is some(kind) {
      segments = shape.segments_of(kind, element) catch problem {
        fail Mistake { line: element.line, message: "<{element.name}> {problem.message}" }
      }

      for one in segments {
        pieces.push(Piece { number: pieces.size + 1, spans: one.spans() })
      }
    }
  }

  pieces
}
