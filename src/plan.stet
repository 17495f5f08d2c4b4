// Puts the steps together: which strokes there are, in what order, and in which frames.
part proofs/plan

import ./design { Piece }
import ./ends { find_ends }
import ./footprints { figure_of, footprint_of }
import ./geometry
import ./loops { start_loop }
import ./order { Visit }
import ./pace { Pace, Time }
import ./page { Page }
import ./pairing
import ./strokes { Stroke }
import ./timeline { Timeline, Times }

// How long the pen takes to arrive before the first stroke, and to leave after the last.
const entrance_time = 450_000
const exit_time = 600_000

pub data Plan {
  page: Page,
  strokes: List<Stroke>,
  paces: List<Pace>,  // one for each stroke
  timeline: Timeline,
}

// `gap` is how far apart two ends may be and still touch, in page units. `lift` is how many frames
// to pause between two strokes. Without it, that goes by how far the pen travels.
pub fn make(take page: Page, gap: F64, frames: u32, lift: Size? = none) -> Plan {
  // Every piece is drawn exactly once.
  claim identical(result.page, page)
  claim every piece in 0..page.pieces.size { strokes.times_drawn(result.strokes, piece) == 1 }

  // Pieces that touch are joined, the straightest pair first, and the pen never lifts at a join.
  spec measured = find_ends((old page).pieces, gap)
  spec joined = pairing.pair_ends(measured)
  claim pairing.is_pairing(measured, joined) and pairing.is_straightest_first(measured, joined)
  claim every stroke in result.strokes { stroke.is_whole(joined) }

  // No detail is drawn before its outline.
  claim every later in 0..result.strokes.size, earlier in 0..later {
    if figure_of(page.pieces, joined, result.strokes[later]) returns second
        and figure_of(page.pieces, joined, result.strokes[earlier]) returns first {
      not order.is_outline_of(second, first)
    }
  }

  // Stroke times and pen lifts add up to the requested number of frames.
  claim result.timeline.slots.size == 2 * result.strokes.size + 1
    and timeline.is_back_to_back(result.timeline.slots)
  claim result.timeline.slots.sum(slot => slot.frames) == frames
  claim if (lift is none or result.strokes.size < 2) and frames >= result.timeline.slots.size {
    every slot in result.timeline.slots { slot.frames >= 1 }
  }

  // The last frame shows the finished drawing.
  claim if frames > 0 { result.timeline.last_lift().frames >= 1 }

  // Each stroke has its own pace. With no set pauses, each move's frames are in proportion to its
  // unhurried time.
  claim result.paces.size == result.strokes.size and every at, stroke in result.strokes {
    result.paces[at] == pace.along(geometry.flatten(stroke.spans(page.pieces)))
  }

  claim if lift is none or result.strokes.size < 2 {
    timeline.is_in_proportion(
      result.timeline.slots,
      frames,
      move_times(page.pieces, result.strokes, result.paces).by_move(),
    )
  }

  // What's drawn, in what order and which way round, doesn't depend on the lift or the frames.
  claim result.strokes == strokes_in_order(page.pieces, joined)

  // The pause is the same between any two strokes. It's the one that was asked for, unless that
  // would take the whole running time. The other moves share the rest.
  claim if lift is some(asked) and result.strokes.size >= 2 {
    (pauses, pause) = (result.strokes.size - 1, result.timeline.lift_before(1).frames)
    timeline.has_pauses_of(result.timeline.slots, pause)
      and (if pauses * asked < frames { pause == asked } else { pause <= asked })
      and timeline.is_in_proportion(
        timeline.other_moves(result.timeline.slots),
        frames - pauses * pause,
        timeline.other_moves(move_times(page.pieces, result.strokes, result.paces).by_move()),
      )
  }

  // Pauses only cost a move its one frame if they fit as they were asked for, but leave too few.
  claim if lift is some(asked) and asked >= 1 and frames >= result.timeline.slots.size {
    0 < frames - (result.strokes.size - 1) * asked < result.strokes.size + 2
      or every slot in result.timeline.slots { slot.frames >= 1 }
  }

  partners = pairing.pair_ends(find_ends(page.pieces, gap))
  ordered = strokes_in_order(page.pieces, partners)
  paces = ordered.map(stroke => pace.along(geometry.flatten(stroke.spans(page.pieces))))
  times = move_times(page.pieces, ordered, paces)
  Plan { page, strokes: ordered, paces, timeline: Timeline(frames, times, lift) }
}

fn move_times(pieces: [Piece], ordered: [Stroke], paces: [Pace]) -> Times {
  require paces.size == ordered.size
  claim result.strokes.size == ordered.size
  claim every at, one in paces { result.strokes[at] == one.step_times.sum() }

  Times {
    lifts: List.filled_by(ordered.size + 1, next => lift_time(pieces, ordered, next)),
    strokes: paces.map(one => one.time()),
  }
}

fn lift_time(pieces: [Piece], ordered: [Stroke], next: Size) -> Time {
  if next == 0 { return entrance_time }
  if next == ordered.size { return exit_time }
  pace.lift_time(
    strokes.position(pieces, ordered[next - 1].last_end()),
    strokes.position(pieces, ordered[next].first_end()),
  )
}

// Returns the strokes in the order and the direction in which they're drawn.
fn strokes_in_order(pieces: [Piece], partners: [Size?]) -> List<Stroke> {
  proved require strokes.is_two_way(partners)
  claim every piece in 0..partners.size / 2 { strokes.times_drawn(result, piece) == 1 }
  claim every stroke in result { stroke.is_whole(partners) }
  claim every later in 0..result.size, earlier in 0..later {
    if figure_of(pieces, partners, result[later]) returns second
        and figure_of(pieces, partners, result[earlier]) returns first {
      not order.is_outline_of(second, first)
    }
  }

  var found = strokes.find(partners)
  for at in 0..found.size {
    invariant every stroke in found { stroke.is_whole(partners) }

    if found[at].is_loop(partners) { found[at] = start_loop(pieces, partners, found[at]) }
  }

  measured = found.map(stroke => footprint_of(pieces, partners, stroke))
  visits = order.arrange(measured)
  ordered = visits.map(visit => {
    stroke = found[visit.stroke]
    if visit.is_reversed { stroke.reversed() } else { stroke }
  })

  prove every at, stroke in ordered { stroke.is_whole(partners) } by {
    if visits[at].is_reversed {
      strokes.reversed_is_whole(found[visits[at].stroke], stroke, partners)
    }
  }

  prove every piece in 0..partners.size / 2 { strokes.times_drawn(ordered, piece) == 1 } by {
    draws_as_often(found, visits, ordered, piece)
  }

  prove every at, stroke in ordered {
    if figure_of(pieces, partners, stroke) returns figure {
      figure == measured[visits[at].stroke].figure
    }
  } by {
    if visits[at].is_reversed {
      footprints.reversed_keeps_figure(pieces, partners, found[visits[at].stroke], stroke)
    }
  }

  ordered
}
