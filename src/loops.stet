// Chooses where a closed stroke starts, and which way round it goes.
import ./design { Piece }
import ./geometry
import ./strokes { Stroke }

// A join is sharp if the pen turns there by more than this. Where the pen slows is another matter,
// which pace.stet decides.
const sharp_join_degrees = 30.0

// A hand starts a closed shape near its top, at a sharp join if it has one, and goes
// counterclockwise.
pub fn start_loop(pieces: [Piece], partners: [Size?], stroke: Stroke) -> Stroke {
  proved require strokes.is_two_way(partners)
    and stroke.is_whole(partners)
    and stroke.is_loop(partners)
  claim result.is_whole(partners) and result.has_pieces_of(stroke)

  best = stroke.entries.find_min_by(entry => {
    at = strokes.position(pieces, entry)
    partner = partners[entry] else panic("a loop has no loose end")
    (not is_sharp_join(pieces, entry, partner), at.y.round(), at.x)
  }) else panic("a stroke has a piece")

  onward = stroke.rotated(best)
  if not geometry.is_clockwise(geometry.flatten(stroke.spans(pieces))) { return onward }
  backward = onward.reversed()
  proof strokes.reversed_is_whole(onward, backward, partners)
  backward
}

fn is_sharp_join(pieces: [Piece], end: Size, partner: Size) -> Bool {
  one_way = strokes.spans_from(pieces, end)[0].direction_at_start()
  other_way = strokes.spans_from(pieces, partner)[0].direction_at_start()

  // Both lead away from the join, so they're 180 degrees apart where the pen goes straight on.
  one_way.dot(other_way) > (180 - sharp_join_degrees).to_radians().cos()
}
