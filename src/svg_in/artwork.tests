fn spans_in(body: Str) -> List<List<Span>> { read("<svg>{body}</svg>").map(piece => piece.spans) }

fn typed(text: Str) -> List<List<Span>> { design.parse(text).map(piece => piece.spans) }

test is_svg {
  "<svg/>"               => true
  "\u{feff} \r\n\t<html" => true
  "# <svg/>"             => false
  ""                     => false
}

test "lines are numbered in the file's order, through any groups and links" {
  body = `<line x2="1"/><g><a><line y1="2px"/></a><line x1="3" y2="4"/></g><line/>`
  expect read("<svg>{body}</svg>")
    == design.parse("line 0,0 1,0\nline 0,2 0,0\nline 3,0 0,4\nline 0,0 0,0")
}

test "groups can be nested to any depth" {
  expect spans_in("{"<g>".repeat(20_000)}<line x2='1'/>{"</g>".repeat(20_000)}")
    == typed("line 0,0 1,0")
}
