// Reads a design: a text with one piece on each line.
import ./geometry { Point, Span, point }

// One line or curve of the design. Its spans follow each other with no gap or corner.
// Its number is what --plan calls it, which in a typed design is its line's.
pub data Piece { number: Int, spans: List<Span> } where spans.size > 0

pub table Problem | message: Str {
  unknown_kind    | "a piece starts with line, curve, arc or circle"
  bad_number      | "expected only numbers after the first word"
  huge_number     | "a number is too large to compute with"
  bad_line        | "a line takes two points: line X,Y X,Y"
  bad_curve       | "a curve takes three or four points: curve X,Y X,Y X,Y [X,Y]"
  bad_arc         | "an arc takes a center, a radius and two angles: arc X,Y RADIUS FROM TO"
  bad_circle      | "a circle takes a center and a radius: circle X,Y RADIUS"
  negative_radius | "a radius can't be negative"
  long_arc        | "an arc's angles can't be more than 360 degrees apart"
}

pub data BadLine { line_number: Int, problem: Problem }

// This leaves room for the sums and differences of a few numbers.
pub const largest_number = 1e300
const separators = ascii_set(" \t,")

// Drops any byte order mark, and ends every line with LF, whether it had LF, CR LF or CR alone.
pub fn plain_text(source: Str) -> Text {
  source.trim_prefix("\u{feff}").replace("\r\n", "\n").replace("\r", "\n")
}

pub fn parse(text: Str) -> List<Piece> {
  var pieces = List<Piece>()
  plain = plain_text(text)
  for index, line in plain.lines() {
    line_number = index + 1
    (content, _comment) = line.cut('#')
    words = content.split_in(separators).filter(word => not word.is_empty())
    if words.is_empty() { continue }
    spans = parse_spans(words[0], words[1..]) catch problem {
      fail BadLine { line_number, problem }
    }

    pieces.push(Piece { number: line_number, spans })
  }

  pieces
}

fn parse_spans(kind: Str, words: [Str]) -> List<Span> {
  match kind {
    "line" => [line_span(parse_numbers(words))]
    "curve" => [curve_span(parse_numbers(words))]
    "arc" => {
      [x, y, radius, from, to] = parse_numbers(words) else fail Problem.bad_arc
      arc_spans(point(x, y), radius, from, to)
    }
    "circle" => {
      [x, y, radius] = parse_numbers(words) else fail Problem.bad_circle
      arc_spans(point(x, y), radius, -90, 270)  // A hand starts a circle at the top.
    }
    else => fail Problem.unknown_kind
  }
}

fn parse_numbers(words: [Str]) -> List<F64> {
  words.map(word => {
    number = word.to_float() else fail Problem.bad_number
    if number.abs() > largest_number { fail Problem.huge_number }
    number
  })
}

fn line_span(numbers: [F64]) -> Span {
  [x1, y1, x2, y2] = numbers else fail Problem.bad_line
  Span.line(point(x1, y1), point(x2, y2))
}

fn curve_span(numbers: [F64]) -> Span {
  match numbers {
    [x1, y1, x2, y2, x3, y3] => Span.quadratic(point(x1, y1), point(x2, y2), point(x3, y3))
    [x1, y1, x2, y2, x3, y3, x4, y4] => Span {
      start: point(x1, y1),
      start_handle: point(x2, y2),
      end_handle: point(x3, y3),
      end: point(x4, y4),
    }
    else => fail Problem.bad_curve
  }
}

fn arc_spans(center: Point, radius: F64, from: F64, to: F64) -> List<Span> {
  if radius < 0 { fail Problem.negative_radius }
  sweep = (to - from).abs().round_to(9)  // Without rounding, 512.2 - 152.2 is over 360.
  if sweep > 360 { fail Problem.long_arc }
  geometry.arc(center, radius, min(from, to), sweep)
}
