// Writes generated designs as SVGs in many ways, and compares each with the typed design. This
// works in whole hundredths, so it shares no arithmetic with the code that reads them.
import colors
import random { Rng }
import ../design { Piece }
import ../ends
import ../page
import ../plan
import ../shapes { Corner }
import ../svg
import ./artwork

data Dot { x: Int, y: Int }

fn Dot.plus(self, other: Dot) -> Dot { Dot { x: @x + other.x, y: @y + other.y } }

fn Dot.minus(self, other: Dot) -> Dot { Dot { x: @x - other.x, y: @y - other.y } }

fn decimal(hundredths: Int) -> F64 { F64.from_decimal(hundredths, -2) }

fn Dot.written(self) -> Text { "{decimal(@x)},{decimal(@y)}" }

fn all_written(dots: [Dot]) -> Text { dots.map(dot => dot.written()).join(" ") }

// Tenths, which binary fractions can't hold.
fn dot_at(corner: Corner) -> Dot { Dot { x: 10 * corner.x, y: 10 * corner.y } }

type Mark =
  | line(Corner, Corner)
  | curve(Corner, Corner, Corner)
  | cubic(Corner, Corner, Corner, Corner)

fn Mark.dots(self) -> List<Dot> {
  match self {
    :line(a, b) => [a, b].map(dot_at)
    :curve(a, b, c) => [a, b, c].map(dot_at)
    :cubic(a, b, c, d) => [a, b, c, d].map(dot_at)
  }
}

fn from_typed(marks: [List<Dot>]) -> List<Piece> {
  lines = marks.map(dots => "{if dots.size == 2 { "line" } else { "curve" }} {all_written(dots)}")
  design.parse(lines.join("\n"))
}

fn element_for(dots: [Dot], edit rng: Rng) -> Text {
  (start, rest) = (dots[0], dots[1..])
  command = ["L", "Q", "C"][dots.size - 2]
  match rng.below(if dots.size == 2 { 4 } else { 2 }) {
    0 => "<path d='M{start.written()}{command}{all_written(rest)}'/>"
    1 => {
      steps = rest.map(dot => dot.minus(start))
      "<path d='m{start.written()}{command.lower_ascii()}{all_written(steps)}'/>"
    }
    2 => "<polyline points='{all_written(dots)}'/>"
    else => {
      from = "x1='{decimal(start.x)}' y1='{decimal(start.y)}'"
      "<line {from} x2='{decimal(rest[0].x)}' y2='{decimal(rest[0].y)}'/>"
    }
  }
}

// Returns a transform, and the marks as they have to be written inside it.
fn disguise(marks: [List<Dot>], edit rng: Rng) -> (Text, List<List<Dot>>) {
  by = Dot { x: rng.below(2001) - 1000, y: rng.below(2001) - 1000 }
  kind = rng.below(6)
  inside = marks.map(dots => dots.map(dot => match kind {
    0 => dot.minus(by)
    1 => Dot { x: 10 * dot.x, y: -5 * dot.y }
    2 => Dot { x: dot.y - by.y, y: by.x - dot.x }.plus(by)
    3 => Dot { x: dot.x - dot.y, y: dot.y }
    4 => Dot { x: dot.x, y: dot.y + dot.x }
    else => Dot { x: dot.y - by.y, y: 2 * (dot.x - by.x) }
  }))

  texts: List<Text> = [
    "translate({by.written()})",
    "scale(.1 -.2)",
    "rotate(90 {by.written()})",
    "skewX(45)",
    "skewY(-45)",
    "matrix(0 1 .5 0 {by.written()})",
  ]

  (texts[kind], inside)
}

// Returns elements that draw these marks in order. What they copy is added to `originals`.
fn elements_for(marks: [List<Dot>], depth: Int, edit originals: List<Text>, edit rng: Rng) -> Text {
  if depth == 0 or marks.is_empty() {
    return marks.map(dots => element_for(dots, edit rng)).join("\n")
  }

  split = rng.below(marks.size + 1)
  (transform, inside) = disguise(marks[..split], edit rng)
  kind = rng.below(4)
  shift = if kind == 0 { Dot { x: rng.below(99), y: -rng.below(99) } } else { Dot { x: 0, y: 0 } }
  shifted = inside.map(dots => dots.map(dot => dot.minus(shift)))
  body = elements_for(shifted, depth - 1, edit originals, edit rng)
  first = match kind {
    0 => {
      originals.push("<g id='n{originals.size}'>{body}</g>")
      place = "x='{decimal(shift.x)}' y='{decimal(shift.y)}'"
      "<use href='#n{originals.size - 1}' {place} transform='{transform}'/>"
    }
    1 => "<g transform='{transform}'>{body}</g><g display='none'>{body}</g>"
    2 => {
      children = "<g requiredExtensions='urn:app'>{body}</g><g>{body}</g><g>{body}</g>"
      "<switch transform='{transform}'><desc/>{children}</switch>"
    }
    else => "<a transform='{transform}'>{body}</a>"
  }

  first + elements_for(marks[split..], depth - 1, edit originals, edit rng)
}

fn from_svg(marks: [List<Dot>], edit rng: Rng) -> List<Piece> {
  var originals = List<Text>()
  body = elements_for(marks, rng.below(5), edit originals, edit rng)
  artwork.read("<svg>{body}<defs>{originals.join("\n")}</defs></svg>").pieces
}

test "each line and curve is read once, in order, just where its transforms put it" (
  heap: List<Mark>,
  seed: u64,
) {
  var rng = random.new(seed)
  marks = heap.map(mark => mark.dots())
  expect from_svg(marks, edit rng) == from_typed(marks)
}

fn animation(pieces: [Piece]) -> Text {
  style = svg.Style { ink: colors.rgb(0, 0, 0), paper: colors.rgb(9, 9, 9), width: 4, fps: 30 }
  svg.render(plan.make(page.fit(pieces), ends.default_gap, 90), style)
}

test "an SVG gives the typed design's animation, however it's ordered, turned or grouped" (
  first: Mark,
  rest: List<Mark>,
  seed: u64,
) {
  var rng = random.new(seed), marks = ([first] + rest.first_items(12)).map(mark => mark.dots())
  due = animation(from_typed(marks))
  rng.shuffle(edit marks)
  marks = marks.map(dots => if rng.below(2) == 0 { dots.reversed() } else { dots })
  expect animation(from_svg(marks, edit rng)) == due
}

// Each ? stands for a number.
const templates: List<Text> = [
  "path d='M? ?A? ? ? 0 1 ? ?z'",
  "path d='m? ?a? ? ? 1 0 ? ?t? ?z'",
  "path d='m? ?s? ? ? ?s? ? ? ?z'",
  "rect x='?' y='?' width='?' height='?' rx='?' ry='?'",
  "ellipse cx='?' rx='?' ry='?'",
  "circle cy='?' r='?'",
  "polygon points='? ? ? ? ? ?'",
]

test "any SVG that's accepted makes a picture, however awkward its numbers" (seed: u64) {
  var rng = random.new(seed)
  for template in templates {
    few = List.filled_by(3, _ => shapes.awkward_number(edit rng))
    transform = ["", "scale(? ?)", "rotate(? ? ?)", "skewX(?)", "matrix(? ? ? ? ? ?)"][rng.below(5)]
    var text = "<svg><{template} transform='{transform}'/></svg>"
    while text.cut('?') is (before, some(after)) { text = "{before} {few[rng.below(3)]}{after}" }
    pieces = (artwork.read(text) catch _ { continue }).pieces
    if pieces.is_empty() { continue }
    picture = animation(pieces)
    expect not picture.contains("NaN") and not picture.contains("inf")
  }
}
