// Chooses the order of the strokes, and the end at which each one starts.
part proofs/order

import ./geometry { Point, point }

// Far wider than the page, and narrow enough that a squared diagonal fits in an Int.
type Edge = i32 where -1_000_000_000 <= it <= 1_000_000_000

// A box around a stroke. It's in whole numbers, so that comparing two is exact.
pub data Rect { left: Edge, top: Edge, right: Edge, bottom: Edge }
  where left <= right and top <= bottom

fn Rect.width(self) -> Int { Int(@right) - @left }

fn Rect.height(self) -> Int { Int(@bottom) - @top }

fn Rect.size(self) -> Int { max(@width(), @height()) }

fn Rect.diagonal_squared(self) -> Int { @width() * @width() + @height() * @height() }

// Whether the other box sticks out by no more than a hundredth of this one's size, on any side.
fn Rect.has_room_for(self, other: Rect) -> Bool {
  slack = @size() / 100 + 1  // Rounding may have moved two edges one step farther apart.
  @left - slack <= other.left
    and other.right <= @right + slack
    and @top - slack <= other.top
    and other.bottom <= @bottom + slack
}

// The wider of the gaps across and down. It's negative if the boxes overlap.
fn Rect.gap_to(self, other: Rect) -> Int {
  max(
    max(Int(other.left) - @right, Int(@left) - other.right),
    max(Int(other.top) - @bottom, Int(@top) - other.bottom),
  )
}

// Whether this box is at least half as big again, and comes within a tenth of its own size.
// Rounding may have changed each of these lengths by a step.
fn Rect.looms_over(self, other: Rect) -> Bool {
  size = @size() + 1
  2 * size >= 3 * (other.size() - 1) and 10 * (@gap_to(other) - 1) <= size
}

// All that decides whether a stroke is an outline. An open stroke has no area.
pub data Figure { box: Rect, area: Size? }

// A closed stroke is fuller than an open one, even if it encloses nothing.
fn Figure.fullness(self) -> Int { @area else -1 }

// The claims measure boxes for themselves, so that a slip in the code above can't change them too.
spec fn Rect.longer_side(self) -> Int { max(@right - @left, @bottom - @top) }

spec fn Rect.corner_to_corner(self) -> Int {
  (@right - @left) * (@right - @left) + (@bottom - @top) * (@bottom - @top)
}

// Whether the other box would be inside this one, if each side were moved out by `margin`.
spec fn Rect.holds(self, other: Rect, margin: Int) -> Bool {
  @left - margin <= other.left <= other.right <= @right + margin
    and @top - margin <= other.top <= other.bottom <= @bottom + margin
}

// Whether the other box would at least touch this one, if each side were moved out by `margin`.
spec fn Rect.reaches(self, other: Rect, margin: Int) -> Bool {
  @left - margin <= other.right
    and other.left <= @right + margin
    and @top - margin <= other.bottom
    and other.top <= @bottom + margin
}

spec fn Figure.rank(self) -> (Int, Int) { (@box.corner_to_corner(), @area else -1) }

// Where two boxes are the same, the outline is the closed stroke that encloses more. Otherwise it
// has the longer diagonal, and either has room for its detail, or looms over it.
pub fn is_outline_of(outline: Figure, detail: Figure) -> Bool {
  // Two strokes never wait for each other, and nor does any longer circle of them.
  claim if result { outline.rank() > detail.rank() }

  // These are the only three ways to be an outline.
  spec size = outline.box.longer_side()
  spec is_fuller = outline.box == detail.box
    and outline.area is some(area)
    and not (detail.area is some(detail_area) and detail_area >= area)
  spec is_longer = outline.box.corner_to_corner() > detail.box.corner_to_corner()
  spec has_room = is_longer and outline.box.holds(detail.box, size / 100 + 1)
  spec is_big_neighbor = is_longer
    and 2 * (size + 1) >= 3 * (detail.box.longer_side() - 1)
    and outline.box.reaches(detail.box, (size + 1) / 10 + 1)
  claim result == (is_fuller or has_room or is_big_neighbor)

  // A stroke waits for any near neighbor that's half as big again, whatever their shapes.
  claim if size > 0
      and 2 * size >= 3 * detail.box.longer_side()
      and outline.box.reaches(detail.box, size / 10) {
    result
  } by {
    // A small neighbor has the shorter diagonal, since that's at most √2 times its box's size.
    prove outline.box.corner_to_corner() >= size * size
    prove detail.box.corner_to_corner() <= 2 * detail.box.longer_side() * detail.box.longer_side()
  }

  // A decoration that lies inside a pot's box waits for the pot, even if it reaches the edges.
  claim if outline.box.holds(detail.box, 0) and detail.box != outline.box { result }

  // So does a level or upright band that overshoots by a hundredth, unless the pot is very flat.
  spec shorter_side =
    min(outline.box.right - outline.box.left, outline.box.bottom - outline.box.top)
  spec is_band = detail.box.top == detail.box.bottom or detail.box.left == detail.box.right
  claim if is_band and 4 * shorter_side >= size > 0 and outline.box.holds(detail.box, size / 100) {
    result
  } by {
    spec length = detail.box.longer_side()
    prove outline.box.corner_to_corner() == size * size + shorter_side * shorter_side
    prove detail.box.corner_to_corner() == length * length
    band_is_shorter(size, shorter_side, length)
  }

  // A stroke never waits for one that's far away, or for one that's plainly smaller.
  claim if result {
    outline.box.reaches(detail.box, size / 10 + 2)
      and 100 * detail.box.longer_side() <= 102 * size + 200
  }

  (outer, inner) = (outline.box, detail.box)
  if outer.diagonal_squared() > inner.diagonal_squared() {
    outer.has_room_for(inner) or outer.looms_over(inner)
  } else {
    outer == inner and outline.fullness() > detail.fullness()
  }
}

// All that the order depends on. A loop's two ends are the same point.
pub data Footprint { figure: Figure, start: Point, end: Point }

pub data Visit { stroke: Size, is_reversed: Bool }

data Waiting {
  stroke: Size,
  footprint: Footprint,
  outlines_left: Int,
  // When its latest outline was drawn, counting from 1, or 0 if none has been.
  outlined_at: Size = 0,
}

spec fn outlines_among(waiting: [Waiting], detail: Figure) -> Int {
  opaque

  claim result >= 0

  waiting.count(other => is_outline_of(other.footprint.figure, detail))
}

// Whether each stroke knows how many of its outlines are still waiting.
spec fn is_tallied(waiting: [Waiting]) -> Bool {
  opaque
  every one in waiting {
    one.outlines_left == outlines_among(waiting, one.footprint.figure)
  }
}

spec fn is_from(footprints: [Footprint], one: Waiting) -> Bool {
  one.stroke < footprints.size and one.footprint.figure == footprints[one.stroke].figure
}

spec fn times_waiting(waiting: [Waiting], stroke: Int) -> Int {
  opaque
  waiting.count(one => one.stroke == stroke)
}

// Whether every stroke that's bigger than this one has an outline.
spec fn is_biggest_free(footprints: [Footprint], stroke: Int) -> Bool {
  opaque
  0 <= stroke < footprints.size and every other in footprints {
    other.figure.box.longer_side() <= footprints[stroke].figure.box.longer_side()
      or footprints.count(outline => is_outline_of(outline.figure, other.figure)) > 0
  }
}

// The pen starts on the biggest stroke that has no outline. After that it finishes the details of
// the latest outline before it moves on, and always takes the nearest one that's not waiting for
// another outline.
pub fn arrange(footprints: [Footprint]) -> List<Visit> {
  // Some stroke is always ready, so every heap of strokes gets an order.
  claim never panics
  claim terminates

  claim result.size == footprints.size
  claim every stroke in 0..footprints.size { result.count(visit => visit.stroke == stroke) == 1 }
  claim every visit in result { visit.stroke < footprints.size }

  // No detail is drawn before its outline.
  claim every later in 0..result.size, earlier in 0..later {
    not is_outline_of(
      footprints[result[later].stroke].figure,
      footprints[result[earlier].stroke].figure,
    )
  }

  // The first stroke is the biggest that has no outline.
  claim if result.size > 0 { is_biggest_free(footprints, result[0].stroke) }

  var waiting = line_up(footprints), visits = List<Visit>(), pen = point(0, 0)
  spec at_first = waiting
  while not waiting.is_empty() {
    // The first stroke is chosen from all of them, and stays first.
    invariant if visits.size == 0 {
      identical(waiting, at_first)
    } else {
      is_biggest_free(footprints, visits[0].stroke)
    }

    invariant visits.size + waiting.size == footprints.size and is_tallied(waiting)
    invariant every one in waiting { is_from(footprints, one) }
    invariant every stroke in 0..footprints.size {
      visits.count(visit => visit.stroke == stroke) + times_waiting(waiting, stroke) == 1
    }

    invariant every visit in visits {
      visit.stroke < footprints.size
        and outlines_among(waiting, footprints[visit.stroke].figure) == 0
    }

    proof one_is_ready(waiting)
    chosen = choose(waiting, pen, visits.is_empty())
    prove if visits.size == 0 { is_biggest_free(footprints, waiting[chosen].stroke) } by {
      first_is_biggest(footprints, waiting, chosen)
    }

    next = take_out(edit waiting, chosen, visits.size + 1)
    (start, end) = (next.footprint.start, next.footprint.end)
    is_reversed = (end - pen).length_squared() < (start - pen).length_squared()
    pen = if is_reversed { start } else { end }
    visits.push(Visit { stroke: next.stroke, is_reversed })
  }

  visits
}

spec fn is_line_up(footprints: [Footprint], waiting: [Waiting]) -> Bool {
  opaque
  waiting.size == footprints.size and every at, one in waiting {
    one.stroke == at
      and is_from(footprints, one)
      and one.outlines_left
        == footprints.count(other => is_outline_of(other.figure, footprints[at].figure))
  }
}

fn line_up(footprints: [Footprint]) -> List<Waiting> {
  claim result.size == footprints.size and is_line_up(footprints, result) and is_tallied(result)
  claim every one in result { is_from(footprints, one) }
  claim every stroke in 0..footprints.size { times_waiting(result, stroke) == 1 }

  List.filled_by(footprints.size, stroke => Waiting {
    stroke,
    footprint: footprints[stroke],
    outlines_left: footprints.count(
      other => is_outline_of(other.figure, footprints[stroke].figure)
    ),
  })
}

// Removes a stroke that's ready, and tells its details that they needn't wait for it any more.
fn take_out(edit waiting: List<Waiting>, at: Size, now: Size) -> Waiting {
  proved require at < waiting.size and waiting[at].outlines_left == 0 and is_tallied(waiting)
  claim identical(result, (old waiting)[at]) and waiting.size == old waiting.size - 1
  claim is_tallied(waiting) and outlines_among(waiting, result.footprint.figure) == 0
  claim every one in waiting {
    any before in old waiting {
      one.stroke == before.stroke and one.footprint.figure == before.footprint.figure
    }
  }

  claim every stroke: Int {
    times_waiting(waiting, stroke)
      == times_waiting(old waiting, stroke) - Int(stroke == result.stroke)
  }

  claim every detail: Figure {
    outlines_among(waiting, detail)
      == outlines_among(old waiting, detail) - Int(is_outline_of(result.footprint.figure, detail))
  }

  next = waiting.swap_remove(at)
  prove every detail: Figure {
    outlines_among(waiting, detail)
      == outlines_among(old waiting, detail) - Int(is_outline_of(next.footprint.figure, detail))
  }

  release_details(edit waiting, next.footprint.figure, now)

  next
}

fn choose(waiting: [Waiting], pen: Point, is_first: Bool) -> Size {
  proved require any one in waiting { one.outlines_left == 0 }
  claim never panics
  claim result < waiting.size and waiting[result].outlines_left == 0
  claim every other in waiting {
    if is_first and other.outlines_left == 0 {
      other.footprint.figure.box.longer_side() <= waiting[result].footprint.figure.box.longer_side()
    }
  }

  var best: Size? = none, best_rank = (0, 0.0)
  for at, candidate in waiting {
    invariant if best is some(found) {
      found < at
        and waiting[found].outlines_left == 0
        and (not is_first or best_rank.0 == -waiting[found].footprint.figure.box.longer_side())
    }

    invariant every other in waiting[..at] {
      if other.outlines_left == 0 {
        best is not none
          and (not is_first or best_rank.0 <= -other.footprint.figure.box.longer_side())
      }
    }

    if candidate.outlines_left != 0 { continue }
    footprint = candidate.footprint
    rank = (
      if is_first { -footprint.figure.box.size() } else { -candidate.outlined_at },
      min((footprint.start - pen).length_squared(), (footprint.end - pen).length_squared()),
    )

    if best is none or rank < best_rank {
      best = at
      best_rank = rank
    }
  }

  best else panic("strokes never wait for each other in a ring")
}

fn release_details(edit waiting: [Waiting], outline: Figure, now: Size) {
  proved require every other in waiting {
    if is_outline_of(outline, other.footprint.figure) { other.outlines_left != 0 }
  }

  claim waiting.size == old waiting.size
  claim every at in 0..waiting.size {
    waiting[at].stroke == (old waiting)[at].stroke
      and waiting[at].footprint.figure == (old waiting)[at].footprint.figure
      and waiting[at].outlines_left
        == (old waiting)[at].outlines_left
          - if is_outline_of(outline, waiting[at].footprint.figure) { 1 } else { 0 }
  }

  claim every detail: Figure {
    outlines_among(waiting, detail) == outlines_among(old waiting, detail)
  }

  claim every stroke: Int {
    times_waiting(waiting, stroke) == times_waiting(old waiting, stroke)
  }

  for edit other in waiting {
    if other.outlines_left == 0 { continue }  // This is quicker than comparing the figures.
    if is_outline_of(outline, other.footprint.figure) {
      other.outlines_left -= 1
      other.outlined_at = now
    }
  }
}
