// Most of these tests read the SVG back with player.tests, which only accepts straight lines. What
// they compare it with is either the plan, or the design as shapes.tests works it out for itself.
import random
import ./design
import ./geometry { Bounds, Span }
import ./plan { plan_for }
import ./player { Film, attribute, microseconds }
import ./shapes { Shape }

fn style_at(fps: FrameRate) -> Style {
  Style { ink: colors.rgb(1, 2, 3), paper: colors.rgb(255, 255, 255), width: 4, fps }
}

fn svg_for(text: Str, frames: u32) -> Text { render(plan_for(text, frames), style_at(10)) }

test "a stroke is one path of straight lines, with its gaps closed" {
  spans = [
    Span.line(point(0, 0), point(1.004, 2)),
    Span.quadratic(point(1, 2), point(1.2, 2), point(1.2, 2.2)),
    Span.line(point(4, 6), point(-0.5, 6)),
  ]

  expect path_data(track.along(spans)) == "M0,0L1,2L1.15,2.05L1.2,2.2L4,6L-0.5,6"
}

// A browser measures a curve differently for the ink and for the pen, so the two would drift apart.
test "every kind of curve is written as straight lines, both for the ink and for the pen" {
  svg = svg_for(
    each("curve 0,0 5,8 9,0", "curve 0,0 1,8 7,-8 9,0", "arc 0,0 5 9 99", "circle 0,0 5"),
    30,
  )
  film = player.read(svg)
  [path] = film.paths else panic("it's one piece")
  expect path.points.size > 20 and film.motions[1].track == path.points
}

test "one slot starts exactly when the last one ends" {
  expect timing(Slot { first: 1, frames: 1 }, 30) == `begin="0.033333s" dur="0.033333s"`
  expect timing(Slot { first: 2, frames: 1 }, 30) == `begin="0.066666s" dur="0.033334s"`
  expect timing(Slot { first: 3, frames: 27 }, 30) == `begin="0.1s" dur="0.9s"`
  expect millionths(1) == "0.000001"
}

test "a stroke is hidden until its turn, and then its dash grows" {
  keyframes = [(0, 0), (600_000, 250_000), (1_000_000, 1_000_000)].map(((time, ink)) => Keyframe {
    time,
    ink,
  })

  path = track.along([Span.line(point(0, 0), point(9, 0))])
  expect ink(0, path, keyframes, Slot { first: 5, frames: 20 }, 10) == """
    <path id="s1" pathLength="1" d="M0,0L9,0">
    <set attributeName="visibility" to="visible" begin="0.5s"/>
    <animate attributeName="stroke-dasharray" begin="0.5s" dur="2s" keyTimes="0;0.6;1" values="0 2;0.25 2;1 2"/>
    </path>

    """
}

test "a dot just appears" {
  svg = svg_for("line 3,3 3,3", 30)
  expect svg.contains(`d="M100,100L100,100"`) and not svg.contains("stroke-dasharray")
}

test "with too few frames, every stroke is still there, and no animation is empty" {
  svg = svg_for("line 0,0 9,0\nline 0,1 9,1\nline 0,2 9,2", each(1, 2, 5))
  expect svg.count("<path id=") == 3 and not svg.contains(`dur="0s"`)
}

test "the pen's moves fill the running time, with no gap or overlap" (extra: u8) {
  svg = svg_for("circle 0,0 9\nline 0,1 5,1\nline 2,2 2,2\ncurve 0,0 -3,-3 0,-6", u32(extra) + 1)
  var clock = 0
  for move in svg.lines().filter(line => line.starts_with("<animateMotion")) {
    expect microseconds(move, "begin") == clock
    clock += microseconds(move, "dur")
  }

  expect clock == (Int(extra) + 1) * 100_000
}

test "the pen comes down, is raised between strokes, and goes up at the end" {
  lifts = svg_for("line 0,0 1000,0\nline 1000,48 500,48", 50)
    .lines()
    .filter(line => line.starts_with("<animateTransform"))
  expect lifts.map(line => attribute(line, "values"))
    == ["0,-25.86;0,-25.86;0,0", "0,0;0,-20;0,0", "0,0;0,-25.86;0,-25.86"]
}

test "any design that's accepted makes a picture, however awkward its numbers" (seed: u64) {
  var rng = random.new(seed)
  few = List.filled_by(3, _ => shapes.awkward_number(edit rng))
  kinds = [("line", 4), ("curve", 6), ("curve", 8), ("circle", 3), ("arc", 5)]
  lines = List.filled_by(1 + rng.below(3), _ => {
    (kind, count) = kinds[rng.below(kinds.size)]
    "{kind} {List.filled_by(count, _ => few[rng.below(few.size)]).join(" ")}"
  })

  _ = design.parse(lines.join("\n")) catch _ { return }
  svg = svg_for(lines.join("\n"), 40)
  expect not svg.contains("NaN") and not svg.contains("inf")
}

// How far apart two controls are, at most, if both spans are drawn in the same direction.
fn mismatch(a: Span, b: Span) -> F64 {
  [0, 1, 2, 3].map(at => geometry.distance(a.controls()[at], b.controls()[at])).max()
    else panic("there are four")
}

// Whether lines through these points follow the span from end to end, so closely that they look as
// smooth. The points are written to a hundredth, and a tenth of a pixel is 0.03 at 3840×2160.
fn traces(points: [Point], span: Span) -> Bool {
  lines = points.size - 1
  for at in reverse 0..lines {
    for (share, slack) in [(1.0, 0.008), (0.5, 0.03), (0.0, 0.008)] {
      due = span.at((F64(at) + share) / F64(lines))
      drawn = geometry.between(points[at], points[at + 1], share)
      if geometry.distance(drawn, due) > slack { return false }
    }
  }

  true
}

fn as_written(at: Point) -> Point { at.map(coordinate => coordinate.round_to(2)) }

// Expects a path to trace these spans in turn, and to have nothing else but one line across each
// gap between two of them.
fn expect_path(points: [Point], spans: [Span]) {
  var pen = 0
  for span in spans {
    if pen > 0 and points[pen] != as_written(span.start) {
      expect 0 < geometry.distance(points[pen], points[pen + 1]) < 4.02
      pen += 1
    }

    var end = pen + 1
    while not traces(points[pen..=end], span) {
      end += 1
      expect end < points.size
    }

    pen = end
  }

  expect pen == points.size - 1
}

// Returns each stroke's spans from the plan, since the SVG's lines don't say where one piece ends
// and the next starts. First it expects the SVG's paths to trace just those, so what a test then
// finds about the spans holds for the paths too.
fn spans_traced_by_svg(text: Str, frames: u32) -> List<List<Span>> {
  drawing = plan_for(text, frames)
  planned = drawing.strokes.map(stroke => stroke.spans(drawing.page.pieces))
  paths = player.read(render(drawing, style_at(10))).paths
  expect paths.size == planned.size
  for at, path in paths { expect_path(path.points, planned[at]) }
  planned
}

// Moves each shape by up to `wobble`, so that ends nearly touch, and there are gaps to close.
fn scattered(heap: [Shape], wobble: F64, seed: u64) -> List<(Shape, Point)> {
  var rng = random.new(seed)
  heap.map(shape => (shape, point(rng.float(), rng.float()) * wobble))
}

test "the paths draw every piece once, and nothing else but the gaps between them" (
  first: Shape,
  rest: List<Shape>,
  seed: u64,
  frames: u8,
) {
  heap = scattered([first] + rest.first_items(12), each(0.0, 0.01), seed)
  text = heap.map(((shape, shift)) => shapes.write(shape, false, shift)).join("\n")
  var unmatched = spans_traced_by_svg(text, u32(frames) + 1).flat_map(spans => spans)
  for due in shapes.on_page(heap.flat_map(((shape, shift)) => shapes.spans_of(shape, shift))) {
    errors = unmatched.map(span => min(mismatch(span, due), mismatch(span.reversed(), due)))
    nearest = errors.find_min_by(error => error) else panic("a piece isn't drawn")
    expect errors[nearest] < 0.001
    _ = unmatched.remove(nearest)
  }

  expect unmatched.is_empty()
}

fn is_inside(inner: Bounds, outer: Bounds) -> Bool {
  inner.low.min(outer.low) == outer.low and inner.high.max(outer.high) == outer.high
}

type Stretch = Int where 1 <= it <= 20

test "in a window of any shape, the paper reaches every edge, and all the ink is in view" (
  first: Shape,
  rest: List<Shape>,
  across: Stretch,
  down: Stretch,
) {
  svg = svg_for(([first] + rest.first_items(4)).map(one => shapes.write(one, false)).join("\n"), 9)
  drawn = Bounds.around(player.read(svg).paths.flat_map(path => path.points))
  for window in [point(F64(across), F64(down)), point(20, 1), point(1, 20)] {
    seen = player.seen_in(svg, window)
    expect is_inside(seen, player.paper(svg))
    expect is_inside(drawn, seen)
  }
}

// Where a piece ends, the way that it leaves there, and the same for the piece that it's joined to.
data Tip { at: Point, leaves: Point, partner_leaves: Point? }

fn leaves(span: Span) -> Point {
  (span.controls().first_where(control => control != span.start) else span.start) - span.start
}

fn degrees_apart(a: Point, b: Point) -> F64 { a.cross(b).abs().atan2(a.dot(b)).to_degrees() }

fn Tip.does_as_well(self, other: Tip) -> Bool {
  // Directions are compared to a hundredth of a degree, so each of the two angles can be that far
  // off.
  @partner_leaves is some(joined)
    and degrees_apart(@leaves, joined) > degrees_apart(@leaves, other.leaves) - 0.021
}

test "in the paths, pieces that meet are joined, and the straightest pair first" (
  first: Shape,
  rest: List<Shape>,
  seed: u64,
) {
  // The extra lines make crowded crossings. An arc is left out, since it's drawn as several spans.
  var rng = random.new(seed)
  lines = List.filled_by(
    1 + rng.below(16),
    _ => "line {rng.below(4)},{rng.below(4)} {rng.below(4)},{rng.below(4)}",
  )
  others = ([first] + rest.first_items(12)).filter(
    shape => shape is :line(_, _) | :curve(_, _, _) | :cubic(_, _, _, _)
  )
  text = (lines + others.map(shape => shapes.write(shape, false))).join("\n")

  var tips = List<Tip>()
  for spans in spans_traced_by_svg(text, 100) {
    if leaves(spans[0]) == point(0, 0) { continue }  // A dot joins nothing.
    is_closed = spans[0].start == spans[spans.size - 1].end
    for at, span in spans {
      (before, after) = (spans[(at - 1).floor_mod(spans.size)], spans[(at + 1) % spans.size])
      tips.push(Tip {
        at: span.start,
        leaves: leaves(span),
        partner_leaves: if at > 0 or is_closed { leaves(before.reversed()) } else { none },
      })

      tips.push(Tip {
        at: span.end,
        leaves: leaves(span.reversed()),
        partner_leaves: if at < spans.size - 1 or is_closed { leaves(after) } else { none },
      })
    }
  }

  for at, one in tips {
    for other in tips[..at] {
      if one.at == other.at { expect one.does_as_well(other) or other.does_as_well(one) }
    }
  }
}

// In frames. Some of these fit in a generated running time, and some don't.
type Pause = Int where 1 <= it <= 40

// The plan for a heap of shapes, with gaps to close, and the film that's read back from its SVG.
fn film_of(
  heap: [Shape],
  seed: u64,
  frames: u32,
  fps: FrameRate,
  pause: Size? = none,
) -> (Plan, Film) {
  lines = scattered(heap, 0.01 * F64(seed % 2), seed)
    .map(((shape, shift)) => shapes.write(shape, false, shift))
  drawing = plan_for(lines.join("\n"), frames, pause)
  film = player.read(render(drawing, style_at(fps)))
  (drawing, film)
}

test "ink never disappears, and it's all there in the last frame" (
  first: Shape,
  rest: List<Shape>,
  seed: u64,
  extra_frames: u8,
  fps: FrameRate,
  pause: Pause,
) {
  frames = u32(extra_frames) + 1
  (_, film) = film_of([first] + rest.first_items(8), seed, frames, fps, each(none, pause))
  expect film.end() == frames * 1_000_000 / fps

  // Ink changes evenly between keyframes, but could jump just as a frame starts.
  moments = List
    .filled_by(2 * frames + 3, half => half * 500_000 / fps)
    .flat_map(now => [now - 1, now, now + 1])
  for path in film.paths {
    expect moments.map(now => path.ink_at(now)).is_sorted()
    expect path.dashes?.keys.map(key => key.1.x).is_sorted() else true
    expect path.ink_at((frames - 1) * 1_000_000 / fps) == 1
  }
}

test "the ink keeps to the plan's frames, and the pen is on its end, or raised in a lift" (
  first: Shape,
  rest: List<Shape>,
  seed: u64,
  extra_frames: u8,
  fps: FrameRate,
  pause: Pause,
) {
  (drawing, film) =
    film_of([first] + rest.first_items(8), seed, u32(extra_frames) + 1, fps, each(none, pause))
  expect film.paths.size == drawing.strokes.size
  for move, slot in drawing.timeline.slots {
    if slot.frames == 0 { continue }
    (begin, end) = (slot.first * 1_000_000 / fps, slot.end() * 1_000_000 / fps)
    (done, is_lift) = (move / 2, move % 2 == 0)
    for eighth in 1..8 {
      now = begin + (end - begin) * eighth / 8
      ink = film.paths.map(path => path.ink_at(now))
      expect ink[..done].all(share => share == 1)
      expect ink[done + Int(not is_lift)..].all(share => share == 0)
      expect film.opacity_at(now) == 1
        or (move == 0 or move == drawing.timeline.slots.size - 1) and film.opacity_at(now) > 0
      if is_lift {
        expect film.height_at(now) > 3
        continue
      }

      points = film.paths[done].points
      expect 0 < ink[done] and (ink[done] < 1 or geometry.polyline_length(points) == 0)
      expect geometry.distance(film.pen_at(now), player.point_along(points, ink[done])) < 0.01
      expect film.height_at(now) == 0
    }

    // A lift leaves the paper where one stroke ends, and lands where the next starts.
    if is_lift and done > 0 {
      expect film.pen_at(begin) == film.paths[done - 1].points.last() and film.height_at(begin) == 0
    }

    if is_lift and done < film.paths.size {
      expect geometry.distance(film.pen_at(end - 1), film.paths[done].points[0]) < 2
      expect film.height_at(end - 1) < 0.1
    }
  }

  expect film.opacity_at(film.end()) == 0
}

test "a set pause comes between any two paths, which are just those that are drawn without it" (
  first: Shape,
  rest: List<Shape>,
  seed: u64,
  extra_frames: u8,
  fps: FrameRate,
  pause: Pause,
) {
  heap = [first] + rest.first_items(8)
  (_, usual) = film_of(heap, seed, 100, fps)
  count = usual.paths.size
  (_, film) = film_of(heap, seed, u32((count - 1) * pause + count + 2 + extra_frames), fps, pause)
  expect film.paths.map(path => path.points) == usual.paths.map(path => path.points)
  expect film.motions.size == 2 * count + 1

  for next in 1..count {
    (flight, rise) = (film.motions[2 * next].animation, film.heights[next])
    expect flight.begin == film.motions[2 * next - 1].animation.end
    expect film.paths[next].shown_at == flight.end
    expect (rise.begin, rise.end) == (flight.begin, flight.end)

    // It's less than a microsecond from what was asked for.
    expect ((flight.end - flight.begin) * fps - pause * 1_000_000).abs() < fps

    // The pen takes its usual way through the air.
    expect flight.keys == usual.motions[2 * next].animation.keys
    expect rise.keys == usual.heights[next].keys
  }
}

type Arm = Int where 30 <= it <= 100
type Bend = Int where 45 <= it <= 170

test "the pen in the SVG slows at a corner" (
  one: Arm,
  other: Arm,
  degrees: Bend,
  extra_frames: u8,
) {
  radians = F64(degrees).to_radians()
  far = point(radians.cos(), radians.sin()) * F64(other)
  film =
    player.read(svg_for("line {-one},0 0,0\nline 0,0 {far.x},{far.y}", 100 + u32(extra_frames)))
  [path] = film.paths else panic("the arms are joined")
  dashes = path.dashes else panic("the stroke has frames")

  // Where the pen is in each frame of the stroke, and how far it goes before the next.
  steps = List.filled_by((dashes.end - dashes.begin) / 100_000, frame => {
    now = dashes.begin + frame * 100_000
    (film.pen_at(now), path.ink_at(now + 100_000) - path.ink_at(now))
  })

  (_, at_corner) =
    steps.min_by(((at, _)) => geometry.distance(at, path.points[1])) else panic("it has frames")
  expect steps.any(((_, step)) => step > 2 * at_corner)
}

test "each path's ink grows at its own stroke's pace" (first: Shape, rest: List<Shape>, seed: u64) {
  (drawing, film) = film_of([first] + rest.first_items(8), seed, 300, 30)
  for at, path in film.paths {
    dashes = path.dashes else continue
    keyframes = drawing.paces[at].keyframes(drawing.timeline.slot_of(at).frames)
    written = track.along(drawing.strokes[at].spans(drawing.page.pieces))
    expect dashes.keys.map(((time, dash)) => (time, dash.x))
      == keyframes.map(one => (F64(one.time) / 1e6, F64(written.share_at(one.ink)) / 1e6))
  }
}

// Part of a long stroke. Each is hard to measure in its own way.
type Run = straight | scallops(radius: Radius) | wave(height: u8) | finely_traced(slope: u8)
type Radius = Int where 1 <= it <= 20

// Returns the run's pieces, which lead to the right from `start`, and where they end.
fn Run.pieces(self, start: Point) -> (List<Text>, Point) {
  (x, y) = (start.x, start.y)
  match self {
    :straight => (["line {x},{y} {x + 40},{y}"], point(x + 40, y))
    :scallops(radius) => {
      r = F64(radius) / 4
      count = 80 / radius
      arcs = List.filled_by(count, at => "arc {x + r * F64(2 * at + 1)},{y} {r} 0 180")
      (arcs, point(x + r * F64(2 * count), y))
    }
    :wave(height) => {
      handles = "{x + 10},{y + F64(height)} {x + 30},{y - F64(height)}"
      (["curve {x},{y} {handles} {x + 40},{y}"], point(x + 40, y))
    }
    :finely_traced(slope) => {
      points = List.filled_by(1001, at => start + point(0.012, F64(slope) / 20_000) * F64(at))
      texts = points.map(at => "{at.x},{at.y}")
      (List.filled_by(1000, at => "line {texts[at]} {texts[at + 1]}"), points[1000])
    }
  }
}

test "the pen and the ink's end are where the pace has got to, all along a long stroke" (
  runs: List<Run>,
) {
  var lines: List<Text> = ["line -500,-500 -500,0", "line -500,0 0,0"], pen = point(0, 0)
  for run in runs.first_items(6) {
    (pieces, end) = run.pieces(pen)
    lines.append(pieces)
    pen = end
  }

  drawing = plan_for(lines.join("\n") + "\nline {pen.x},{pen.y} 500,-500", 15)
  film = player.read(render(drawing, style_at(30)))
  for at, path in film.paths {
    dashes = path.dashes else continue
    motion = film.motions[2 * at + 1]
    route = motion.track else panic("the pen follows the path")
    planned = geometry.flatten(drawing.strokes[at].spans(drawing.page.pieces))
    for key, keyframe in drawing.paces[at].keyframes(drawing.timeline.slot_of(at).frames) {
      due = player.point_along(planned, F64(keyframe.ink) / 1e6)
      ink_end = player.point_along(path.points, dashes.keys[key].1.x)
      tip = player.point_along(route, motion.animation.keys[key].1.x)

      // The usual ink is 4 wide.
      expect [ink_end, tip].all(one => geometry.distance(one, due) < 0.5)
    }
  }
}
