import ./shapes { Shape }

// The spans of each piece of a typed design. A semicolon can stand for a line's end.
pub fn typed(text: Str) -> List<List<Span>> {
  parse(text.replace(";", "\n")).map(piece => piece.spans)
}

fn only_piece(text: Str) -> Piece {
  [piece] = parse(text) else panic("expected one piece")
  piece
}

test "comments, blank lines and a byte-order mark are skipped, and lines keep their numbers" {
  pieces = parse("\u{feff}# A bowl\r\n\r\n  line 0,0  4, 2 # rim\r\n\tcircle 1 1 5\n")
  expect pieces.map(piece => piece.number) == [3, 4]
  expect pieces[0].spans == [Span.line(point(0, 0), point(4, 2))]
  expect parse("# nothing\n").is_empty()
}

test "a comment ends at a lone carriage return" {
  expect parse("line 0,0 9,0 # rim\rline 2,5 7,5 # foot\r").size == 2
}

table Ending | text: Str {
  lf         | "\n"
  cr_lf      | "\r\n"
  cr         | "\r"
}

test "each piece is read with its line's number, however lines end and whatever comments say" (
  rows: List<(Shape?, Text, Ending)>,
) {
  var text = "", expected = List<Piece>()
  for index, (maybe, remark, ending) in rows {
    if maybe is some(shape) {
      written = shapes.write(shape, false)
      text.add(written)
      expected.push(Piece { ..only_piece(written), number: index + 1 })
    }

    text.add("#{remark.replace("\n", " ").replace("\r", " ")}{ending.text}")
  }

  expect parse(text) == expected
}

test "a curve has one control point or two" {
  expect only_piece("curve 0,0 3,6 6,0").spans
    == [Span.quadratic(point(0, 0), point(3, 6), point(6, 0))]
  expect only_piece("curve 0,1 2,3 4,5 -6,.5").spans[0].controls()
    == [point(0, 1), point(2, 3), point(4, 5), point(-6, 0.5)]
}

test "a circle starts and ends at its top" {
  spans = only_piece("circle 10,20 5").spans
  expect geometry.distance(spans[0].start, point(10, 15)) < 1e-9
  expect spans.last()?.end == spans[0].start
}

test "an arc covers the angles between its two, whichever comes first" {
  expect only_piece("arc 0,0 5 30 200") == only_piece("arc 0,0 5 200 30")
  expect only_piece("arc 0,0 5 152.2 512.2").spans.size == 5  // It has four cuts.
  expect only_piece("arc 0,0 5 10 10").spans.size == 1
}

test "a mistake is reported with its line" {
  (line, problem) = each(
    ("square 0 0 1", Problem.unknown_kind),
    ("line 0 0 1 one", Problem.bad_number),
    ("line 0 0 1 nan", Problem.bad_number),
    ("line 0 0 1 -1e308", Problem.huge_number),
    ("line 0 0 1", Problem.bad_line),
    ("curve 0 0 1 1", Problem.bad_curve),
    ("arc 0 0 1 90", Problem.bad_arc),
    ("circle 0 0", Problem.bad_circle),
    ("circle 0 0 -1", Problem.negative_radius),
    ("arc 0 0 1 -1 360", Problem.long_arc),
    ("arc 0 0 1 -1e300 1e300", Problem.long_arc),
  )

  expect parse("line 0 0 1 1\n{line}") fails bad and bad == BadLine { line_number: 2, problem }
}
