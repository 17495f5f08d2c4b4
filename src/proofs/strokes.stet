// The lemmas behind the claims in strokes.stet.
part of strokes

spec fn is_progress(partners: [Size?], strokes: [Stroke], is_drawn: [Bool]) -> Bool {
  2 * is_drawn.size == partners.size
    and stops_nowhere(partners, is_drawn, -1, -1)
    and (every stroke in strokes { stroke.is_whole(partners) })
    and every piece in 0..is_drawn.size { times_drawn(strokes, piece) == Int(is_drawn[piece]) }
}

// Whether every join of a drawn piece has been followed, apart from any at these two ends.
spec fn stops_nowhere(partners: [Size?], is_drawn: [Bool], start: Int, exit: Int) -> Bool {
  2 * is_drawn.size == partners.size and every end in 0..partners.size {
    if is_drawn[end / 2] and end != start and end != exit and partners[end] is some(other) {
      other < partners.size and is_drawn[other / 2] and other != start and other != exit
    }
  }
}

// Whether the pieces that were newly marked are those that were entered, once each.
spec fn marks_exactly(entries: [Size], before: [Bool], after: [Bool]) -> Bool {
  before.size == after.size and every piece in 0..before.size {
    (after[piece] or not before[piece])
      and entries.count(end => end / 2 == piece)
        == if after[piece] and not before[piece] { 1 } else { 0 }
  }
}

pub proof fn reversed_is_whole(stroke: Stroke, backward: Stroke, partners: [Size?]) {
  require is_two_way(partners), stroke.is_whole(partners)
  require backward.is_reverse_of(stroke)
  claim backward.is_whole(partners) and backward.is_loop(partners) == stroke.is_loop(partners)
}

spec fn other_way(entries: [Int]) -> [Int] { entries.reversed().map(end => exit_for(end)) }

pub spec fn lesser_way(entries: [Int]) -> [Int] {
  opaque
  if other_way(entries) < entries { other_way(entries) } else { entries }
}

pub proof fn reversed_keeps_lesser_way(stroke: Stroke, backward: Stroke) {
  require backward.is_reverse_of(stroke)
  claim lesser_way(backward.entries) == lesser_way(stroke.entries)
}
