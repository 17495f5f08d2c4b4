// Finds the pieces of a design that was saved as an SVG.
import ../design { Piece }
import ../geometry { Span }
import ./content
import ./document { Element }
import ./mistakes { Mistake, Problem }
import ./transforms { Transform }

// Whether the first character, after any byte order mark and white space, is `<`.
pub fn is_svg(text: Str) -> Bool { text.trim_prefix("\u{feff}").trim_start().starts_with("<") }

// There's one warning for each element that would show, and is left out.
pub data Artwork { pieces: List<Piece>, warnings: List<Text> }

pub fn read(text: Str) -> Artwork {
  elements = document.read(text)
  var pieces = List<Piece>(), warnings = List<Text>()
  var waiting: List<(Size, Transform)> = [(0, transforms.identity)]
  while waiting.pop() is some((at, outer)) {
    element = elements[at]
    found = content.of(element, is_outer: at == 0) catch problem { fail mistake(element, problem) }
    match found {
      :nothing => {}
      :left_out(why) => warnings.push("line {element.line}: <{element.name}> is left out, as {why}")
      :group(own) => {
        transform = outer.around(own)
        for child in element.children.reversed() { waiting.push((child, transform)) }
      }
      :shape(own, segments) => {
        transform = outer.around(own)
        for segment in segments {
          spans = segment.transformed(transform).spans()
          if not is_within_limit(spans) { fail mistake(element, :far_point) }
          pieces.push(Piece { number: pieces.size + 1, spans })
        }
      }
    }
  }

  Artwork { pieces, warnings }
}

// A coordinate that overflowed to NaN isn't.
fn is_within_limit(spans: [Span]) -> Bool {
  spans.all(span => span.controls().all(at => {
    at.x.abs() <= design.largest_number and at.y.abs() <= design.largest_number
  }))
}

fn mistake(element: Element, problem: Problem) -> Mistake {
  Mistake { line: element.line, message: "<{element.name}> {problem.message}" }
}
