// The lemmas behind the claims in plan.stet.
part of plan

// Visiting each stroke once draws a piece as often as the strokes do.
proof fn draws_as_often(found: [Stroke], visits: [Visit], ordered: [Stroke], piece: Int) {
  require every stroke in 0..found.size { visits.count(visit => visit.stroke == stroke) == 1 }
  require ordered.size == visits.size, every visit in visits { visit.stroke < found.size }
  require 0 <= piece <= Int.max_value()
  require every at, stroke in ordered { stroke.has_pieces_of(found[visits[at].stroke]) }
  claim strokes.times_drawn(ordered, piece) == strokes.times_drawn(found, piece)

  spec amounts = found.map(stroke => stroke.entries.count(end => end / 2 == piece))
  sum_of_visits(visits, amounts, found.size)
}

spec fn amount_at(amounts: [Int], stroke: Int, limit: Int) -> Int {
  if 0 <= stroke < limit and stroke < amounts.size { amounts[stroke] } else { 0 }
}

proof fn sum_of_visits(visits: [Visit], amounts: [Int], limit: Int) {
  require 0 <= limit <= amounts.size
  require every stroke in 0..amounts.size { visits.count(visit => visit.stroke == stroke) == 1 }
  claim visits.sum(visit => amount_at(amounts, visit.stroke, limit)) == amounts[..limit].sum()

  if limit > 0 {
    sum_of_visits(visits, amounts, limit - 1)
    one_more_stroke(visits, amounts, limit - 1)
  }
}

proof fn one_more_stroke(visits: [Visit], amounts: [Int], stroke: Int) {
  require 0 <= stroke < amounts.size
  claim visits.sum(visit => amount_at(amounts, visit.stroke, stroke + 1))
    == visits.sum(visit => amount_at(amounts, visit.stroke, stroke))
      + amounts[stroke] * visits.count(visit => visit.stroke == stroke)
}
