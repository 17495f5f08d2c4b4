// Finds the pieces of a design that was saved as an SVG.
import ../design { Piece }
import ../geometry { Span, point }
import ./document { Element }
import ./mistakes { Mistake }
import ./numbers { length }

// Whether the first character, after any byte order mark and white space, is `<`.
pub fn is_svg(text: Str) -> Bool { text.trim_prefix("\u{feff}").trim_start().starts_with("<") }

pub fn read(text: Str) -> List<Piece> {
  elements = document.read(text)
  var pieces = List<Piece>(), waiting: List<Size> = [0]
  while waiting.pop() is some(at) {
    element = elements[at]
    if not element.is_svg { continue }
    if at == 0 or element.name is "g" | "a" {
      waiting.append(element.children.reversed())
    } else if element.name == "line" {
      span = line_of(element) catch problem {
        fail Mistake { line: element.line, message: "<{element.name}> {problem.message}" }
      }

      pieces.push(Piece { number: pieces.size + 1, spans: [span] })
    }
  }

  pieces
}

fn line_of(element: Element) -> Span {
  Span.line(
    point(length(element, "x1") else 0.0, length(element, "y1") else 0.0),
    point(length(element, "x2") else 0.0, length(element, "y2") else 0.0),
  )
}
