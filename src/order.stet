// Chooses the order of the strokes, and the end at which each one starts.
import ./geometry { Point, point }

// A box around a stroke. It's in whole numbers, so that comparing two is exact.
pub data Rect { left: i32, top: i32, right: i32, bottom: i32 } where left <= right and top <= bottom

fn Rect.width(self) -> Int { Int(@right) - @left }

fn Rect.height(self) -> Int { Int(@bottom) - @top }

fn Rect.size(self) -> Int { max(@width(), @height()) }

fn Rect.diagonal_squared(self) -> i128 { i128(@width()) * @width() + i128(@height()) * @height() }

// Whether the other box sticks out by no more than a hundredth of this one's size, on any side.
fn Rect.has_room_for(self, other: Rect) -> Bool {
  slack = @size() / 100 + 1  // Rounding may have moved two edges one step farther apart.
  @left - slack <= other.left
    and other.right <= @right + slack
    and @top - slack <= other.top
    and other.bottom <= @bottom + slack
}

// The wider of the gaps across and down. It's negative if the boxes overlap.
fn Rect.gap_to(self, other: Rect) -> Int {
  max(
    max(Int(other.left) - @right, Int(@left) - other.right),
    max(Int(other.top) - @bottom, Int(@top) - other.bottom),
  )
}

// An outline either has room for its detail and a longer diagonal, or is at least half as big again
// and comes within a tenth of its own size of it.
pub fn is_outline_of(outline: Rect, detail: Rect) -> Bool {
  // Two strokes never wait for each other, and nor does any longer circle of them.
  claim if result { outline.diagonal_squared() > detail.diagonal_squared() }

  // A decoration that lies inside a pot's box waits for the pot, even if it reaches the edges.
  claim if outline.left <= detail.left <= detail.right <= outline.right
      and outline.top <= detail.top <= detail.bottom <= outline.bottom
      and detail != outline {
    result
  }

  proof much_bigger_has_longer_diagonal(outline, detail)
  size = outline.size()
  (outline.has_room_for(detail) and outline.diagonal_squared() > detail.diagonal_squared())
    or (size > detail.size()
      and 2 * size >= 3 * detail.size()
      and 10 * outline.gap_to(detail) <= size)
}

// A diagonal is at most √2 times its box's size, which is less than 1.5.
proof fn much_bigger_has_longer_diagonal(big: Rect, small: Rect) {
  claim if big.size() > small.size() and 2 * big.size() >= 3 * small.size() {
    big.diagonal_squared() > small.diagonal_squared()
  }

  prove big.diagonal_squared() >= big.size() * big.size()
  prove small.diagonal_squared() <= 2 * small.size() * small.size()
}

// All that the order depends on. A loop's two ends are the same point.
pub data Footprint { box: Rect, start: Point, end: Point }

pub data Visit { stroke: Size, is_reversed: Bool }

data Waiting {
  stroke: Size,
  footprint: Footprint,
  outlines_left: Int,
  // When its latest outline was drawn, counting from 1, or 0 if none has been.
  outlined_at: Int = 0,
}

spec fn outlines_among(waiting: [Waiting], detail: Rect) -> Int {
  waiting.count(other => is_outline_of(other.footprint.box, detail))
}

// The pen starts on the biggest stroke that has no outline. After that it finishes the details of
// the latest outline before it moves on, and always takes the nearest one that's not waiting for
// another outline.
pub fn arrange(footprints: [Footprint]) -> List<Visit> {
  claim result.size == footprints.size
  claim every stroke in 0..footprints.size { result.count(visit => visit.stroke == stroke) == 1 }
  claim every visit in result { visit.stroke < footprints.size }

  // No detail is drawn before its outline.
  claim every later in 0..result.size, earlier in 0..later {
    not is_outline_of(footprints[result[later].stroke].box, footprints[result[earlier].stroke].box)
  }

  var waiting = List.filled_by(footprints.size, stroke => Waiting {
    stroke,
    footprint: footprints[stroke],
    outlines_left: footprints.count(other => is_outline_of(other.box, footprints[stroke].box)),
  })

  var visits = List<Visit>(), pen = point(0, 0)
  while not waiting.is_empty() {
    invariant visits.size + waiting.size == footprints.size
    invariant every other in waiting {
      other.stroke < footprints.size and other.footprint.box == footprints[other.stroke].box
    }

    invariant every stroke in 0..footprints.size {
      visits.count(visit => visit.stroke == stroke) + waiting.count(other => other.stroke == stroke)
        == 1
    }

    invariant every other in waiting {
      other.outlines_left == outlines_among(waiting, other.footprint.box)
    }

    invariant every visit in visits { outlines_among(waiting, footprints[visit.stroke].box) == 0 }

    next = waiting.swap_remove(choose(waiting, pen, visits.is_empty()))
    (start, end) = (next.footprint.start, next.footprint.end)
    is_reversed = (end - pen).length_squared() < (start - pen).length_squared()
    pen = if is_reversed { start } else { end }
    visits.push(Visit { stroke: next.stroke, is_reversed })
    release_details(edit waiting, next.footprint.box, visits.size)
  }

  visits
}

fn choose(waiting: [Waiting], pen: Point, is_first: Bool) -> Size {
  claim result < waiting.size and waiting[result].outlines_left == 0

  var best: Size? = none, best_rank = (0, 0.0)
  for at, candidate in waiting {
    if candidate.outlines_left != 0 { continue }
    footprint = candidate.footprint
    rank = (
      if is_first { -footprint.box.size() } else { -candidate.outlined_at },
      min((footprint.start - pen).length_squared(), (footprint.end - pen).length_squared()),
    )

    if best is none or rank < best_rank {
      best = at
      best_rank = rank
    }
  }

  best else panic("strokes never wait for each other in a ring")
}

fn release_details(edit waiting: [Waiting], outline: Rect, now: Int) {
  claim waiting.size == old waiting.size
  claim every at in 0..waiting.size {
    waiting[at].stroke == (old waiting)[at].stroke
      and waiting[at].footprint.box == (old waiting)[at].footprint.box
      and waiting[at].outlines_left
        == (old waiting)[at].outlines_left
          - if is_outline_of(outline, waiting[at].footprint.box) { 1 } else { 0 }
  }

  claim every detail: Rect {
    outlines_among(waiting, detail) == outlines_among(old waiting, detail)
  }

  claim every stroke: Int {
    waiting.count(other => other.stroke == stroke)
      == (old waiting).count(other => other.stroke == stroke)
  }

  for edit other in waiting {
    if is_outline_of(outline, other.footprint.box) {
      other.outlines_left -= 1
      other.outlined_at = now
    }
  }
}
