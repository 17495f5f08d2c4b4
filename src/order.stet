// Chooses the order of the strokes, and the end at which each one starts.
import ./geometry { Point, point }

// Far wider than the page, and narrow enough that a squared diagonal fits in an Int.
type Edge = i32 where -1_000_000_000 <= it <= 1_000_000_000

// A box around a stroke. It's in whole numbers, so that comparing two is exact.
pub data Rect { left: Edge, top: Edge, right: Edge, bottom: Edge }
  where left <= right and top <= bottom

fn Rect.width(self) -> Int { Int(@right) - @left }

fn Rect.height(self) -> Int { Int(@bottom) - @top }

fn Rect.size(self) -> Int { max(@width(), @height()) }

fn Rect.diagonal_squared(self) -> Int { @width() * @width() + @height() * @height() }

// Whether the other box sticks out by no more than a hundredth of this one's size, on any side.
fn Rect.has_room_for(self, other: Rect) -> Bool {
  slack = @size() / 100 + 1  // Rounding may have moved two edges one step farther apart.
  @left - slack <= other.left
    and other.right <= @right + slack
    and @top - slack <= other.top
    and other.bottom <= @bottom + slack
}

// The wider of the gaps across and down. It's negative if the boxes overlap.
fn Rect.gap_to(self, other: Rect) -> Int {
  max(
    max(Int(other.left) - @right, Int(@left) - other.right),
    max(Int(other.top) - @bottom, Int(@top) - other.bottom),
  )
}

// Whether this box is at least half as big again, and comes within a tenth of its own size.
fn Rect.looms_over(self, other: Rect) -> Bool {
  2 * @size() >= 3 * other.size() and 10 * @gap_to(other) <= @size()
}

// All that decides whether a stroke is an outline. An open stroke has no area.
pub data Figure { box: Rect, area: Size? }

// A closed stroke is fuller than an open one, even if it encloses nothing.
fn Figure.fullness(self) -> Int { @area else -1 }

// The claims measure boxes for themselves, so that a slip in the code above can't change them too.
spec fn Rect.longer_side(self) -> Int { max(@right - @left, @bottom - @top) }

spec fn Rect.corner_to_corner(self) -> Int {
  (@right - @left) * (@right - @left) + (@bottom - @top) * (@bottom - @top)
}

// Whether the other box would be inside this one, if each side were moved out by `margin`.
spec fn Rect.holds(self, other: Rect, margin: Int) -> Bool {
  @left - margin <= other.left <= other.right <= @right + margin
    and @top - margin <= other.top <= other.bottom <= @bottom + margin
}

// Whether the other box would at least touch this one, if each side were moved out by `margin`.
spec fn Rect.reaches(self, other: Rect, margin: Int) -> Bool {
  @left - margin <= other.right
    and other.left <= @right + margin
    and @top - margin <= other.bottom
    and other.top <= @bottom + margin
}

spec fn Figure.rank(self) -> (Int, Int) { (@box.corner_to_corner(), @area else -1) }

// Where two boxes are the same, the outline is the closed stroke that encloses more. Otherwise it
// has the longer diagonal, and either has room for its detail, or looms over it.
pub fn is_outline_of(outline: Figure, detail: Figure) -> Bool {
  // Two strokes never wait for each other, and nor does any longer circle of them.
  claim if result { outline.rank() > detail.rank() }

  // These are the only three ways to be an outline.
  spec size = outline.box.longer_side()
  spec is_fuller = outline.box == detail.box
    and outline.area is some(area)
    and not (detail.area is some(detail_area) and detail_area >= area)
  spec has_room = outline.box.corner_to_corner() > detail.box.corner_to_corner()
    and outline.box.holds(detail.box, size / 100 + 1)
  spec is_big_neighbor = size > 0
    and 2 * size >= 3 * detail.box.longer_side()
    and outline.box.reaches(detail.box, size / 10)
  claim result == (is_fuller or has_room or is_big_neighbor) by {
    // A small neighbor has the shorter diagonal, since that's at most √2 times its box's size.
    prove outline.box.corner_to_corner() >= size * size
    prove detail.box.corner_to_corner() <= 2 * detail.box.longer_side() * detail.box.longer_side()
  }

  // A decoration that lies inside a pot's box waits for the pot, even if it reaches the edges.
  claim if outline.box.holds(detail.box, 0) and detail.box != outline.box { result }

  // So does a level or upright band that overshoots by a hundredth, unless the pot is very flat.
  spec shorter_side =
    min(outline.box.right - outline.box.left, outline.box.bottom - outline.box.top)
  spec is_band = detail.box.top == detail.box.bottom or detail.box.left == detail.box.right
  claim if is_band and 4 * shorter_side >= size > 0 and outline.box.holds(detail.box, size / 100) {
    result
  } by {
    spec length = detail.box.longer_side()
    prove outline.box.corner_to_corner() == size * size + shorter_side * shorter_side
    prove detail.box.corner_to_corner() == length * length
    band_is_shorter(size, shorter_side, length)
  }

  // A stroke never waits for one that's far away, or for one that's plainly smaller.
  claim if result {
    outline.box.reaches(detail.box, size / 10 + 1)
      and 100 * detail.box.longer_side() <= 102 * size + 200
  }

  (outer, inner) = (outline.box, detail.box)
  if outer.diagonal_squared() > inner.diagonal_squared() {
    outer.has_room_for(inner) or outer.looms_over(inner)
  } else {
    outer == inner and outline.fullness() > detail.fullness()
  }
}

proof fn band_is_shorter(long: Int, short: Int, band: Int) {
  require 4 * short >= long > 0, 0 <= 100 * band <= 102 * long
  claim band * band < long * long + short * short

  prove 16 * short * short >= long * long
  prove 10_000 * band * band <= 102 * 102 * long * long
}

// All that the order depends on. A loop's two ends are the same point.
pub data Footprint { figure: Figure, start: Point, end: Point }

pub data Visit { stroke: Size, is_reversed: Bool }

data Waiting {
  stroke: Size,
  footprint: Footprint,
  outlines_left: Int,
  // When its latest outline was drawn, counting from 1, or 0 if none has been.
  outlined_at: Int = 0,
}

spec fn outlines_among(waiting: [Waiting], detail: Figure) -> Int {
  waiting.count(other => is_outline_of(other.footprint.figure, detail))
}

// The pen starts on the biggest stroke that has no outline. After that it finishes the details of
// the latest outline before it moves on, and always takes the nearest one that's not waiting for
// another outline.
pub fn arrange(footprints: [Footprint]) -> List<Visit> {
  claim result.size == footprints.size
  claim every stroke in 0..footprints.size { result.count(visit => visit.stroke == stroke) == 1 }
  claim every visit in result { visit.stroke < footprints.size }

  // No detail is drawn before its outline.
  claim every later in 0..result.size, earlier in 0..later {
    not is_outline_of(
      footprints[result[later].stroke].figure,
      footprints[result[earlier].stroke].figure,
    )
  }

  var waiting = List.filled_by(footprints.size, stroke => Waiting {
    stroke,
    footprint: footprints[stroke],
    outlines_left: footprints.count(
      other => is_outline_of(other.figure, footprints[stroke].figure)
    ),
  })

  var visits = List<Visit>(), pen = point(0, 0)
  while not waiting.is_empty() {
    invariant every other in waiting {
      other.stroke < footprints.size and other.footprint.figure == footprints[other.stroke].figure
    }

    invariant every stroke in 0..footprints.size {
      visits.count(visit => visit.stroke == stroke) + waiting.count(other => other.stroke == stroke)
        == 1
    }

    invariant every other in waiting {
      other.outlines_left == outlines_among(waiting, other.footprint.figure)
    }

    invariant every visit in visits {
      outlines_among(waiting, footprints[visit.stroke].figure) == 0
    }

    next = waiting.swap_remove(choose(waiting, pen, visits.is_empty()))
    (start, end) = (next.footprint.start, next.footprint.end)
    is_reversed = (end - pen).length_squared() < (start - pen).length_squared()
    pen = if is_reversed { start } else { end }
    visits.push(Visit { stroke: next.stroke, is_reversed })
    release_details(edit waiting, next.footprint.figure, visits.size)
  }

  visits
}

fn choose(waiting: [Waiting], pen: Point, is_first: Bool) -> Size {
  claim result < waiting.size and waiting[result].outlines_left == 0

  var best: Size? = none, best_rank = (0, 0.0)
  for at, candidate in waiting {
    if candidate.outlines_left != 0 { continue }
    footprint = candidate.footprint
    rank = (
      if is_first { -footprint.figure.box.size() } else { -candidate.outlined_at },
      min((footprint.start - pen).length_squared(), (footprint.end - pen).length_squared()),
    )

    if best is none or rank < best_rank {
      best = at
      best_rank = rank
    }
  }

  best else panic("strokes never wait for each other in a ring")
}

fn release_details(edit waiting: [Waiting], outline: Figure, now: Int) {
  proved require every other in waiting {
    if is_outline_of(outline, other.footprint.figure) { other.outlines_left != 0 }
  }

  claim waiting.size == old waiting.size
  claim every at in 0..waiting.size {
    waiting[at].stroke == (old waiting)[at].stroke
      and waiting[at].footprint.figure == (old waiting)[at].footprint.figure
      and waiting[at].outlines_left
        == (old waiting)[at].outlines_left
          - if is_outline_of(outline, waiting[at].footprint.figure) { 1 } else { 0 }
  }

  claim every detail: Figure {
    outlines_among(waiting, detail) == outlines_among(old waiting, detail)
  }

  claim every stroke: Int {
    waiting.count(other => other.stroke == stroke)
      == (old waiting).count(other => other.stroke == stroke)
  }

  for edit other in waiting {
    if other.outlines_left == 0 { continue }  // This is quicker than comparing the figures.
    if is_outline_of(outline, other.footprint.figure) {
      other.outlines_left -= 1
      other.outlined_at = now
    }
  }
}
