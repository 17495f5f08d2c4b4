import ../design { typed }
import ../geometry { Bounds, distance, point }

fn spans_in(body: Str) -> List<List<Span>> {
  read("<svg>{body}</svg>").pieces.map(piece => piece.spans)
}

test "lines are numbered in the file's order, through any groups and links" {
  body = `<line x2="1"/><g><a><line y1="2px"/></a><line x1="3" y2="4"/></g><line/>`
  expect read("<svg>{body}</svg>").pieces
    == design.parse("line 0,0 1,0\nline 0,2 0,0\nline 3,0 0,4\nline 0,0 0,0")
}

test "groups can be nested to any depth" {
  expect spans_in("{"<g>".repeat(20_000)}<line x2='1'/>{"</g>".repeat(20_000)}")
    == typed("line 0,0 1,0")
}

test "a polyline's segments are pieces, and a polygon's closing one too" {
  sides = "line 0,0 4,0\nline 4,0 4,-3"
  expect spans_in(`<polyline points=" 0,0 4 0,4,0 4-3 "/>`) == typed(sides)
  expect spans_in("<polygon points='0,0 4,0 4,-3 {each("", "0,0", "0.001,0")}'/>")
    == typed("{sides}\nline 4,-3 0,0")
  expect spans_in(`<polygon points="1,1"/>`) == typed("line 1,1 1,1")
  expect spans_in(`<polyline points="1,1"/><polygon/><path/>`).is_empty()
}

test "a mistake names the line on which its element starts" {
  (element, message) = each(
    (`<path d="M0 0 1"/>`, "<path> has bad path data"),
    (`<polygon points="0,0 1"/>`, "<polygon> has bad points"),
    (`<polyline points="0,0 1,1px"/>`, "<polyline> has bad points"),
    (`<path d="M0 0H1e301"/>`, "<path> has a number that's too large to compute with"),
    (`<rect width="-1"/>`, "<rect> has a negative size"),
    (`<g transform="spin(1)"><line/></g>`, "<g> has a bad transform"),
    (
      `<line x2="1e300" transform="scale(1.1)"/>`,
      "<line> has a point that's too far out to compute with",
    ),
    (
      `<circle r="1e300" transform="scale(1e300)"/>`,
      "<circle> has a point that's too far out to compute with",
    ),
    (`<path d="m1e300,0h1e300"/>`, "<path> has a point that's too far out to compute with"),
  )

  expect read("<svg>\n<line/>\n{element.replace(" ", "\n")}</svg>") fails mistake
    and mistake == Mistake { line: 3, message }
}

test "transforms apply from the innermost out, the outer svg's included" {
  text = """
    <svg transform="translate(0 100)"><g transform="scale(2 1)"><a transform="rotate(90)">
    <path transform="translate(1)" d="M0 0Q3 0 3 3C4 4 5 5 6 7"/></a></g><line x2="1"/></svg>
    """

  expect read(text).pieces == design.parse(
    "curve 0,101 0,104 -6,104\ncurve -6,104 -8,105 -10,106 -14,107\nline 0,100 1,100"
  )
}

test "a circle that's turned, mirrored or scaled is still the one that would be typed" {
  transform = each("rotate(90) scale(2)", "scale(-2 2)", "matrix(1.2 1.6 -1.6 1.2 0 0)")
  expect spans_in("<circle r='2.5' transform='translate(1 2) {transform}'/>")
    == typed("circle 1,2 5")
}

test "a skewed circle or arc has its true box, and a circle starts at its top" {
  element = each("circle r='3'", "path d='M0-3A3 3 0 1 0 0.000000001-3'")
  [spans] = spans_in("<{element} transform='matrix(5 0 12 1 0 0)'/>") else panic("it's one piece")
  Bounds { low, high } = Bounds.around(spans.flat_map(span => span.outermost()))
  expect distance(low, point(-39, -3)) < 1e-6 and distance(high, point(39, 3)) < 1e-6
  expect distance(spans[0].start, point(-36, -3)) < 1e-6
}

test "nothing is drawn under a transform that flattens it" {
  expect spans_in(`<g transform="scale(0)"><path d="bad"/></g><line transform="scale(1 0)"/>`)
    .is_empty()
}

test "a point may be transformed right up to the limit on numbers" {
  expect spans_in(`<line x2="5e299" transform="scale(-2)"/>`) == typed("line 0,0 -1e300,0")
}

test "what's hidden, is only defined or shows nothing is left out silently, mistakes and all" {
  name = each(
    "g display='none'",
    "a style='display:none'",
    "text display='none'",
    "defs",
    "symbol",
    "clipPath",
    "mask",
    "marker",
    "pattern",
    "linearGradient",
    "filter",
    "metadata",
    "title",
    "desc",
    "style",
    "script",
    "unheard-of",
    "app:g xmlns:app='urn:app'",
  )

  inside = `<line x2="1" display="inline"/><path d="bad"/><text/>`
  expect read("<svg><{name} transform='bad'>{inside}</{name.cut(' ').0}></svg>")
    == Artwork { pieces: [], warnings: [] }
}

test "anything else that would show gets one warning, and the rest is drawn" {
  found = read("""
    <svg width="100%"><text>Week <tspan>3</tspan></text>
    <image href="pot.png"/><svg><line x2="5"/><text/></svg>
    <circle r="-1" cy="2MM" transform="bad"/>
    <line x2="1" width="1em" stroke-width="1mm" visibility="hidden"><title/></line></svg>
    """)

  expect found.pieces == design.parse("line 0,0 1,0")
  expect found.warnings == [
    "line 1: <text> is left out, as it isn't a shape that can be read",
    "line 2: <image> is left out, as it isn't a shape that can be read",
    "line 2: <svg> is left out, as it isn't a shape that can be read",
    "line 3: <circle> is left out, as its cy has a unit other than px",
  ]
}

test "a switch draws its first child that can show and needs no extension, and no other" {
  passed_over = each(
    "",
    "<title>Pot</title><desc/><metadata/>",
    "<defs><line x2='7'/></defs><symbol/><clipPath/>",
    "<unheard-of/><app:line xmlns:app='urn:app'/>",
    "<foreignObject requiredExtensions='urn:app'/>",
    "<path requiredExtensions='' d='bad'/>",
  )

  chosen = each(
    "<line x2='1'/>",
    "<line x2='1' systemLanguage='fr' requiredFeatures='urn:app'/>",
    "<g><line x2='1' requiredExtensions='urn:app'/></g>",
    "<a><line x2='1'/></a>",
    "<switch><line x2='1'/><line x2='8'/></switch>",
    "<use href='#last' transform='scale(0.5)'/>",
  )

  others = "<text/><path d='bad'/><line id='last' x2='2'/>"
  expect read(
    "<svg><switch transform='translate(0 5)'>{passed_over}{chosen}{others}</switch></svg>"
  ) == Artwork { pieces: design.parse("line 0,5 1,5"), warnings: [] }
}

test "a switch draws nothing if it's hidden, its choice is, or it has none" {
  body = each(
    "<switch display='none'><line/></switch>",
    "<switch><line display='none'/><line/></switch>",
    "<switch><title/><line requiredExtensions='urn:app'/></switch>",
    "<switch/>",
  )

  expect read("<svg>{body}</svg>") == Artwork { pieces: [], warnings: [] }
}

test "a switch's choice is warned of if it can't be read" {
  expect read("<svg><switch>\n<text/><line/></switch></svg>") == Artwork {
    pieces: [],
    warnings: ["line 2: <text> is left out, as it isn't a shape that can be read"],
  }
}

test "a copy of a switch draws the same child" {
  expect spans_in("<switch id='a'><line x2='1'/><line x2='2'/></switch><use href='#a' y='3'/>")
    == typed("line 0,0 1,0\nline 0,3 1,3")
}

test "a copy is moved by its x and y, then by its transform, and not by the original's groups" {
  body = """
    <use href="#a" x="1" y="2px" transform="scale(2)"/>
    <g transform="translate(50)"><line id="a" x2="1" transform="scale(3)"/></g>
    <use id="b" xmlns:l="http://www.w3.org/1999/xlink" l:href=" #a" y="7"/><use href="#b" y="1"/>
    """

  expect spans_in(body) == typed("line 2,4 8,4\nline 50,0 53,0\nline 0,7 3,7\nline 0,8 3,8")
}

test "a shape can be copied out of a hidden group, but not if it's hidden itself" {
  body = """
    <g id="a" display="none"><line id="é" x2="1"/><line id="c" x2="2" display="none"/></g>
    <use href="#a"/><use href="#%C3%A9"/><use href="#c"/><use href="#nothing" display="none"/>
    """

  expect spans_in(body) == typed("line 0,0 1,0")
}

test "href wins over xlink:href, and the first of two elements with one id is copied" {
  body = """
    <defs><line id="a" x2="1"/><line id="a" x2="2"/><line id="b" x2="3"/></defs>
    <use xmlns:xlink="http://www.w3.org/1999/xlink" xlink:href="#b" href="#a"/>
    """

  expect spans_in(body) == typed("line 0,0 1,0")
}

test "an element is warned of once, however often it's copied" {
  found = read("""
    <svg><use href="#a"/><use href="#a"/><use href="#a" x="50%"/>
    <g id="a"><text/>
    <use href="#s"/></g>
    <symbol id="s"><line x2="1"/></symbol></svg>
    """)

  expect found.pieces.is_empty()
    and found.warnings == [
      "line 1: <use> is left out, as its x has a unit other than px",
      "line 2: <text> is left out, as it isn't a shape that can be read",
      "line 3: <use> is left out, as it copies a <symbol>",
    ]
}

test "a use that would be drawn has to lead to something else in this file" {
  (body, message) = each(
    ("\n<use/>", "names nothing in this file"),
    ("\n<use href='#b'/>", "names nothing in this file"),
    ("<line id='a'/>\n<use href='other.svg#a'/>", "names nothing in this file"),
    ("\n<use id='a' href='#a'/>", "leads back to itself"),
    ("\n<use href='#outer'/>", "leads back to itself"),
    ("<switch id='a'>\n<use href='#a'/></switch>", "leads back to itself"),
    (
      "<use href='#a'/><defs><g id='b'><g id='a'>\n<use href='#b'/></g></g></defs>",
      "leads back to itself",
    ),
  )

  expect read("<svg id='outer'>{body}</svg>") fails mistake
    and mistake == Mistake { line: 2, message: "<use> {message}" }
  expect spans_in("<defs>{body}</defs>").is_empty()
}

test "copies may reach the limit on elements or pieces, but not pass it" {
  (text, count) = each(
    (`<svg><g id="a"><g/><g/></g><use href="#a"/><g/></svg>`, 9),
    (`<svg><rect id="a" width="1" height="1"/><use href="#a"/><line/></svg>`, 9),
    (`<svg><switch id="a"><title/><g/><g><g/></g></switch><use href="#a"/></svg>`, 10),
  )

  expect read(text, limit: count) succeeds
  expect read(text, limit: count - 1) fails mistake and mistake.message.contains("over a million")
}

test "there's no limit without a use" {
  expect read(`<svg><rect width="1" height="1"/></svg>`, limit: 1).pieces.size == 4
}
