// Finds the pieces of a design that was saved as an SVG.
import ../design { Piece }
import ../geometry { Span }
import ./content { Content }
import ./document { Element }
import ./mistakes { Mistake, Problem }
import ./transforms { Transform }

// There's one warning for each element that would show, and is left out.
pub data Artwork { pieces: List<Piece>, warnings: List<Text> }

// `limit` is how many elements or pieces `use` may expand the design to.
pub fn read(text: Str, limit: Size = 1_000_000) -> Artwork {
  // The pieces are numbered from 1, so no two share a number in a plan.
  claim if succeeds {
    every at, piece in result.pieces { piece.number == at + 1 }
  }

  elements = document.read(text)
  (contents, placed) = walk(elements, limit)
  var pieces = List<Piece>()
  for (at, transform) in placed {
    some(:shape(_, segments)) = contents[at] else panic("only shapes are placed")
    for segment in segments {
      spans = segment.transformed(transform).spans()
      if not is_within_limit(spans) { fail mistake(elements[at], :far_point) }
      pieces.push(Piece { number: pieces.size + 1, spans })
    }
  }

  var warnings = List<Text>()
  for at, element in elements {
    some(:left_out(why)) = contents[at] else continue
    warnings.push("line {element.line}: <{element.name}> is left out, as {why}")
  }

  Artwork { pieces, warnings }
}

type Step = visit(element: Size, outer: Transform) | end_copy(by: Size)

// Returns the content of each element that was reached, and each shape or copy of one, in order,
// with its whole transform.
//
// An element is only read once, and no piece is made yet. So however much copying there is, it
// doesn't take long to reach the limit on elements and pieces.
fn walk(elements: [Element], limit: Size) -> (List<Content?>, List<(Size, Transform)>) {
  ids = document.ids(elements)
  var contents: List<Content?> = List.filled(elements.size, none)
  var placed = List<(Size, Transform)>()
  var is_copying = List.filled(elements.size, false), latest_use: Size? = none
  var element_count = 0, piece_count = 0
  var waiting: List<Step> = [:visit(0, transforms.identity)]
  while waiting.pop() is some(step) {
    (at, outer) = match step {
      :visit(element, transform) => (element, transform)
      :end_copy(by) => {
        is_copying[by] = false
        continue
      }
    }

    if contents[at] is none {
      contents[at] = content.of(elements, ids, at) catch problem {
        fail mistake(elements[at], problem)
      }
    }

    element_count += 1
    match contents[at] else panic("it was just read") {
      :nothing | :left_out(_) => {}
      :group(own) => {
        transform = outer.around(own)
        for child in elements[at].children.reversed() { waiting.push(:visit(child, transform)) }
      }
      :one_of(own, chosen) => {
        // The children that are left out aren't visited, but each still counts as an element.
        element_count += elements[at].children.size - Int(chosen is not none)
        if chosen is some(child) { waiting.push(:visit(child, outer.around(own))) }
      }
      :shape(own, segments) => {
        placed.push((at, outer.around(own)))
        piece_count += segments.size
      }
      :copy_of(own, original) => {
        if is_copying[at] { fail mistake(elements[at], :circular_use) }
        is_copying[at] = true
        latest_use = at
        waiting.push(:end_copy(at))
        waiting.push(:visit(original, outer.around(own)))
      }
    }

    if latest_use is some(use) and max(element_count, piece_count) > limit {
      fail mistake(elements[use], :too_many_copies)
    }
  }

  (contents, placed)
}

// A coordinate that overflowed to NaN isn't.
fn is_within_limit(spans: [Span]) -> Bool {
  spans.all(span => span.controls().all(at => {
    at.x.abs() <= design.largest_number and at.y.abs() <= design.largest_number
  }))
}

fn mistake(element: Element, problem: Problem) -> Mistake {
  Mistake { line: element.line, message: "<{element.name}> {problem.message}" }
}
