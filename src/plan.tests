import math { pi }
import random
import ./geometry { Bounds }
import ./order { Rect }
import ./shapes { Corner, Grid, Shape, write }

pub fn plan_for(text: Str, frames: u32 = 100, pause: Size? = none) -> Plan {
  make(page.fit(design.parse(text)), ends.default_gap, frames, pause)
}

// The line numbers of each stroke's pieces.
fn lines_drawn(text: Str) -> List<List<Int>> {
  plan = plan_for(text)
  plan.strokes.map(stroke => stroke.entries.map(end => plan.page.pieces[end / 2].number))
}

test "a cross of four arms is two straight strokes" {
  expect lines_drawn("line 0,0 0,-5\nline 0,0 9,0\nline 0,5 0,0\nline -9,0 0,0") == [[4, 2], [1, 3]]
}

// Directions in which a step of length 1 is a short decimal.
const slopes = [(1.0, 0.0), (0.0, 1.0), (0.6, 0.8), (-0.8, 0.6), (0.28, -0.96)]

type Length = Int where 1 <= it <= 30

test "ends are joined up to the gap, or half the shorter piece, wherever they are on the page" (
  gap: Length,
  short: Length,
  extra: u8,
  neighbor: u8,
) {
  (x, y) = slopes[each(0..5)]
  reach = min(F64(gap), F64(short) / 2)
  apart = each(reach, reach + 0.01)
  distances = [-F64(short), 0.0, apart, apart + F64(short + extra)]
  [a, b, c, d] = distances.map(along => "{along * x},{along * y}") else panic("there are four")

  // The dot changes the page's scale, and so how the ends are rounded.
  fitted = page.fit(design.parse("line {a} {b}\nline {c} {d}\ncircle {neighbor},{neighbor} 0"))
  expect make(fitted, fitted.length_of(F64(gap)), 100).strokes.size
    == if apart == reach { 2 } else { 3 }
}

test "a bowl comes before its decoration, and starts at a top corner, going counterclockwise" {
  expect lines_drawn("circle 0,4 1\nline -10,0 10,0\narc 0,0 10 0 90\narc 0,0 10 90 180")
    == [[4, 3, 2], [1]]
}

test "a loop starts at a corner in preference to a smooth join that's higher" {
  expect lines_drawn("arc 0,0 10 180 270\narc 0,0 10 270 360\nline -10,0 10,0") == [[3, 2, 1]]
}

test "a long stroke gets more frames than a short one, and a long lift than a short one" {
  plan = plan_for("line 0,0 100,0\nline 100,5 90,5\nline 10,5 0,5", frames: 300)
  expect plan.timeline.slot_of(0).frames > 3 * plan.timeline.slot_of(1).frames
  expect plan.timeline.lift_before(2).frames > 2 * plan.timeline.lift_before(1).frames
  expect plan.timeline.last_lift().end() == 300
}

test "a spiral that dwindles to nothing is one stroke" {
  points = List.filled_by(2001, at => {
    t = pi * F64(at) / 125
    radius = 100 * (-t / 5).exp()
    "{(radius * t.cos()).to_fixed(6)},{(radius * t.sin()).to_fixed(6)}"
  })

  lines = List.filled_by(2000, at => "line {points[at]} {points[at + 1]}")
  expect lines_drawn(lines.join("\n")) == [List.filled_by(2000, at => 2000 - at)]
}

test "a fine zigzag is drawn at no more than half a long straight line's speed" {
  corners = List.filled_by(201, at => "{3.2 * F64(at)},{3.2 * F64(at % 2)}")
  zigzag = List.filled_by(200, at => "line {corners[at]} {corners[at + 1]}")
  plan = plan_for("line 0,100 1000,100\n" + zigzag.join("\n"), frames: 1800)
  expect plan.strokes.map(stroke => stroke.entries.size) == [1, 200]
  expect 905 / F64(plan.timeline.slot_of(1).frames)
    <= 1000 / F64(plan.timeline.slot_of(0).frames) / 2
}

test "shuffling and reversing the pieces changes nothing" (
  first: Shape,
  rest: List<Shape>,
  seed: u64,
) {
  var heap = [first] + rest.first_items(12), rng = random.new(seed)
  one = plan_for(heap.map(shape => write(shape, false)).join("\n"))
  rng.shuffle(edit heap)
  other = plan_for(heap.map(shape => write(shape, rng.below(2) == 0)).join("\n"))

  expect one.timeline.slots == other.timeline.slots
  expect one.strokes.map(stroke => stroke.spans(one.page.pieces))
    == other.strokes.map(stroke => stroke.spans(other.page.pieces))
}

test "strokes are unbroken, and none comes after a smaller one inside its box" (
  first: Shape,
  rest: List<Shape>,
) {
  plan = plan_for(([first] + rest.first_items(12)).map(shape => write(shape, false)).join("\n"))
  var earlier = List<Bounds>()
  for stroke in plan.strokes {
    spans = stroke.spans(plan.page.pieces)
    for at in 1..spans.size {
      expect geometry.distance(spans[at - 1].end, spans[at].start) < 4.01
    }

    box = Bounds.around(spans.flat_map(span => span.outermost()))
    for other in earlier {
      is_inside = box.low.min(other.low) == box.low and box.high.max(other.high) == box.high
      margin = (other.low - box.low).max(box.high - other.high).max_abs_component()
      expect not is_inside or margin <= 0.01  // Boxes are only measured to a hundredth.
    }

    earlier.push(box)
  }
}

fn polygon(corners: [Str]) -> Text {
  List
    .filled_by(corners.size, at => "line {corners[at]} {corners[(at + 1) % corners.size]}")
    .join("\n")
}

test "a tile comes before a ring of three arcs that fills it" {
  tile = polygon(["0,0", "10,0", "10,10", "0,10"])
  strokes = lines_drawn("{tile}\narc 5,5 5 45 165\narc 5,5 5 165 285\narc 5,5 5 285 405")
  expect strokes.map(lines => lines.sorted()) == [[1, 2, 3, 4], [5, 6, 7]]
}

test "a tile comes before a circle that fills it, even if its edge is halfway between two steps" {
  tile = polygon(["4.7,0.2", "10.9,0.2", "10.9,6.4", "4.7,6.4"])
  strokes = lines_drawn("{tile}\ncircle 7.8,3.3 3.1\ncircle 0,0 0\ncircle 32,32 0")
  expect strokes[0].sorted() == [1, 2, 3, 4]
}

test "a lopsided bowl comes before a diamond that touches its lowest point" {
  bowl = "line 0,0 0,-3\nline 0,-3 6,-3\nline 6,-3 6,3\ncurve 6,3 3,6 0,0"
  diamond = polygon(["3,-3", "6,0", "4,4", "0,-1"])
  expect lines_drawn("{bowl}\n{diamond}").map(lines => lines.sorted())
    == [[1, 2, 3, 4], [5, 6, 7, 8]]
}

test "a stroke waits for a neighbor that's exactly half as big again" {
  expect lines_drawn("line 0,0 7,0\nline 0,21 4,21\nline 0,21.5 6,21.5") == [[1], [3], [2]]
}

// One side is always over a fifth of the other, so a band's diagonal is shorter than its pot's.
type Side = Int where 20 <= it <= 99
type Overshoot = nothing | a_hair | a_hundredth

test "a pot of any proportions comes before a band that overshoots by up to a hundredth" (
  width: Side,
  height: Side,
  overshoot: Overshoot,
  spacing: u8,
) {
  share = match overshoot {
    :nothing => 0.0
    :a_hair => 0.003
    :a_hundredth => 0.01
  }

  over = share * F64(max(width, height))
  band = each("line {-over},10 {F64(width) + over},10", "line 10,{-over} 10,{F64(height) + over}")

  // The neighbor changes the page's scale, and so how the boxes are rounded.
  strokes = lines_drawn("""
    {band}
    line 0,0 {width},0
    line {width},0 {width},{height}
    line {width},{height} 0,{height}
    line 0,{height} 0,0
    circle {-20 - Int(spacing)},{-20 - Int(spacing)} 1
    """)

  expect strokes.size == 3 and strokes[0].sorted() == [2, 3, 4, 5]
}

// A path that visits all four sides of the grid, so that its box is the whole grid.
data Tour { left: Grid, top: Grid, right: Grid, bottom: Grid, crosses: Bool, closes: Bool }

fn Tour.shapes(self) -> List<Shape> {
  var corners: List<Corner> = [
    Corner { x: 0, y: @left },
    Corner { x: @top, y: 0 },
    Corner { x: 3, y: @right },
    Corner { x: @bottom, y: 3 },
  ]

  if @crosses { corners.swap(1, 2) }
  List.filled_by(if @closes { 4 } else { 3 }, at => Shape.line(corners[at], corners[(at + 1) % 4]))
}

fn to_grid(on_page: F64) -> Grid {
  ((on_page - 100) * 3 / page.design_size).round().to_int(0, 3) else panic("it's on the grid")
}

// Twice the area inside a path along the grid, exactly, or -1 if it doesn't get back to its start.
fn fullness(cells: [(Int, Int)]) -> Int {
  if cells[0] != cells[cells.size - 1] { return -1 }
  var total = 0
  for at in 1..cells.size {
    total += (cells[at].0 - cells[at - 1].0) * (cells[at].1 + cells[at - 1].1)
  }

  total.abs()
}

test "strokes with the same box go from the most area to the least, and open ones are last" (
  first: Tour,
  rest: List<Tour>,
) {
  heap = ([first] + rest.first_items(4)).flat_map(tour => tour.shapes())
  plan = plan_for(heap.map(shape => write(shape, false)).join("\n"))
  var earlier = List<(Bounds, Int)>()
  for stroke in plan.strokes {
    points = geometry.flatten(stroke.spans(plan.page.pieces))
    box = Bounds.around(points)
    full = fullness(points.map(at => (to_grid(at.x), to_grid(at.y))))
    for (other_box, other_full) in earlier { expect other_box != box or other_full >= full }
    earlier.push((box, full))
  }
}

test "of two equal areas, the nearer is first, even if they're halfway between two steps" {
  strokes = lines_drawn("""
    line 0,0.06 1.3,0.06
    line 1.3,0.06 0.88,1.28
    line 0.88,1.28 0,0.06
    line 0,1.28 1.3,1.28
    line 1.3,1.28 1.16,0.06
    line 1.16,0.06 0,1.28
    line 0,0 0,0
    line 3.2,3.2 3.2,3.2
    """)

  expect strokes == [[3, 2, 1], [6, 4, 5], [7], [8]]
}

test "a stroke's box and area are measured as they are on the grid" (tour: Tour) {
  plan = plan_for(tour.shapes().map(shape => write(shape, false)).join("\n"))
  partners = pairing.pair_ends(find_ends(plan.page.pieces, ends.default_gap))
  on_page = [i32(10_000), 43_333, 76_667, 110_000]
  for stroke in plan.strokes {
    points = geometry.flatten(stroke.spans(plan.page.pieces))
    cells: List<(Int, Int)> = points.map(at => (to_grid(at.x), to_grid(at.y)))
    (xs, ys) = (cells.map(cell => cell.0).sorted(), cells.map(cell => cell.1).sorted())
    figure = figure_of(plan.page.pieces, partners, each(stroke, stroke.reversed()))
    expect figure.box == Rect {
      left: on_page[xs[0]],
      top: on_page[ys[0]],
      right: on_page[xs[xs.size - 1]],
      bottom: on_page[ys[ys.size - 1]],
    }

    // The grid has 18 half cells, in a square of 100,000 steps a side. A dot isn't a loop.
    is_loop = fullness(cells) >= 0 and cells.any(cell => cell != cells[0])
    expect figure.area == if is_loop { (fullness(cells) * 10_000_000_000 + 9) / 18 } else { none }
  }
}
