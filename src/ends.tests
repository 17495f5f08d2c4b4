import random

// Leaves the pieces in the order given, with their own coordinates as page units.
fn join_text(text: Str, gap: F64 = default_gap) -> List<Size?> {
  pairing.pair_ends(find_ends(design.parse(text), gap))
}

test "ends are joined across a gap, but not across a wider one" {
  design = "line 100,100 200,100\nline 300,100 203,100"
  expect join_text(design) == [none, 3, none, 1]
  expect join_text(design, gap: 2.9) == [none, none, none, none]
  expect join_text(design, gap: 1e300) == [none, 3, none, 1]
  expect join_text("line 100,100 200,100\nline 200,100 9,9", gap: 0) == [none, 2, 1, none]
}

test "a curve is judged by its direction at the crossing, and not by where it ends up" {
  // The curve leaves straight on and then bends away. The last line is only a little off.
  curve = each("curve 200,200 300,200 200,400", "curve 200,200 200,200.01 300,200 200,400")
  expect join_text("line 100,200 200,200\n{curve}\nline 200,200 300,190")
    == [none, 2, 1, none, none, none]
}

test "a circle closes on itself, even where a line or another circle grazes it" {
  expect join_text("circle 200,200 50\nline 200,150 300,150") == [1, 0, none, none]
  expect join_text("circle 200,200 50\ncircle 200,230 80") == [1, 0, 3, 2]
}

test "a tiny piece isn't jumped over, and a dot doesn't break a line" {
  expect join_text("line 100,100 200,100\nline 200,100 200,101\nline 200,101 300,101")
    == [none, 2, 1, 4, 3, none]
  expect join_text("line 100,100 200,100\nline 200,100 200,100\nline 200,100 300,100")
    == [none, 4, none, none, 1, none]
}

test "a traced line holds together, if its pieces are over 0.003 long" (extra: u8, start: u8) {
  length = 0.0031 + F64(extra) / 10_000
  xs = List.filled_by(4, at => 100 + F64(start) / 10_000 + F64(at) * length)
  text = List.filled_by(3, at => "line {xs[at]},100 {xs[at + 1]},100").join("\n")
  expect join_text(text) == [none, 2, 1, 4, 3, none]
}

// From a billionth of the design's size up to `longest`, with each power of ten as likely.
fn any_length(edit rng: random.Rng, longest: F64) -> F64 {
  1.01e-6 * (longest / 1.01e-6).pow(rng.float())
}

fn toward(degrees: F64) -> Point {
  geometry.point(degrees.to_radians().cos(), degrees.to_radians().sin())
}

fn line_between(a: Point, b: Point) -> Text { "line {a.x},{a.y} {b.x},{b.y}\n" }

test "a line holds together, whatever the lengths of its pieces" (seed: u64) {
  var rng = random.new(seed), pen = geometry.point(500, 500), text = ""
  onward = 360 * rng.float()
  for _ in 0..20 {
    next = pen + toward(onward + 90 * rng.float()) * any_length(edit rng, 20)
    text.add(line_between(pen, next))
    pen = next
  }

  partners = join_text(text, each(0.0, default_gap))
  for piece in 1..20 { expect partners[2 * piece] == 2 * piece - 1 }
}

test "tiny pieces are joined just as they would be if they were large" (seed: u64) {
  var rng = random.new(seed)
  corners = List.filled_by(16, _ => geometry.point(F64(rng.below(7)), F64(rng.below(7))))
  [large, tiny] = [10.0, each(1e-3, 1e-4, 1e-5)].map(scale => {
    placed = corners.map(corner => corner * scale + geometry.point(700, 300))
    join_text(placed.chunks(2).map(pair => line_between(pair[0], pair[1])).join(""), gap: 100)
  }) else panic("there are two")

  expect tiny == large
}

test "a tiny piece reaches half its length, and otherwise leaves a line's end alone" (seed: u64) {
  var rng = random.new(seed)
  end = geometry.point(500 + rng.float(), 500 + rng.float())
  (length, away) = (any_length(edit rng, 0.0099), toward(360 * rng.float()))
  share = each(0.0, 0.5, 0.55, 3.0)
  start = end + away * (length * share)

  // Without the tiny piece, the two long ones are joined across their gap.
  text = line_between(geometry.point(100, 500), end)
    + line_between(start, start + away * length)
    + "line 503,500 900,500"
  expect join_text(text)
    == if share <= 0.5 { [none, 2, 1, none, none, none] } else { [none, 4, none, none, 1, none] }
}

test "the last digits of the arithmetic don't change an end's spot or heading" (steps: u16) {
  // Both are halfway between two steps.
  (position, degrees) = (100 + (F64(steps) + 0.5) / 1000, (F64(steps) + 0.5) / 100)
  ends = [-1e-11, 1e-11].map(noise => {
    (start, radians) = (geometry.point(position + noise, 100), (degrees + noise).to_radians())
    span = Span.line(start, start + geometry.point(radians.cos(), radians.sin()) * 50)
    (find_ends([Piece { number: 1, spans: [span] }], default_gap)[0], Grid.fine.spot(start))
  })

  expect ends[0] == ends[1]
}

test "each end keeps its number, and its partner, when the dots are passed over" (seed: u64) {
  var rng = random.new(seed)
  text = List
    .filled_by(25, _ => {
      "line {100 + rng.below(20)},{100 + rng.below(20)} {100 + rng.below(20)},{100 + rng.below(20)}"
    })
    .join("\n")

  pieces = design.parse(text)
  ends = find_ends(pieces, default_gap)
  numbered =
    List.filled_by(ends.size, number => (number, ends[number])).filter(((_, end)) => not end.is_dot)
  var expected: List<Size?> = List.filled(2 * pieces.size, none)
  for at, partner in pairing.pair_ends(numbered.map(((_, end)) => end)) {
    if partner is some(other) { expected[numbered[at].0] = numbered[other].0 }
  }

  expect pairing.pair_ends(ends) == expected
}
