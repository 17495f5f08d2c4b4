import ../geometry { Span }

fn spans_in(body: Str) -> List<List<Span>> { read("<svg>{body}</svg>").map(piece => piece.spans) }

fn typed(text: Str) -> List<List<Span>> { design.parse(text).map(piece => piece.spans) }

test is_svg {
  "<svg/>"               => true
  "\u{feff} \r\n\t<html" => true
  "# <svg/>"             => false
  ""                     => false
}

test "lines are numbered in the file's order, through any groups and links" {
  body = `<line x2="1"/><g><a><line y1="2px"/></a><line x1="3" y2="4"/></g><line/>`
  expect read("<svg>{body}</svg>")
    == design.parse("line 0,0 1,0\nline 0,2 0,0\nline 3,0 0,4\nline 0,0 0,0")
}

test "groups can be nested to any depth" {
  expect spans_in("{"<g>".repeat(20_000)}<line x2='1'/>{"</g>".repeat(20_000)}")
    == typed("line 0,0 1,0")
}

test "a polyline's segments are pieces, and a polygon's closing one too" {
  sides = "line 0,0 4,0\nline 4,0 4,-3"
  expect spans_in(`<polyline points=" 0,0 4 0,4,0 4-3 "/>`) == typed(sides)
  expect spans_in("<polygon points='0,0 4,0 4,-3 {each("", "0,0", "0.001,0")}'/>")
    == typed("{sides}\nline 4,-3 0,0")
  expect spans_in(`<polygon points="1,1"/>`) == typed("line 1,1 1,1")
  expect spans_in(`<polyline points="1,1"/><polygon/><path/>`).is_empty()
}

test "a mistake names the line on which its element starts" {
  (element, message) = each(
    (`<path d="M0 0 1"/>`, "<path> has bad path data"),
    (`<polygon points="0,0 1"/>`, "<polygon> has bad points"),
    (`<polyline points="0,0 1,1px"/>`, "<polyline> has bad points"),
    (`<path d="M0 0H1e301"/>`, "<path> has a number that's too large to compute with"),
  )

  expect read("<svg>\n<line/>\n{element.replace(" ", "\n")}</svg>") fails mistake
    and mistake == Mistake { line: 3, message }
}
