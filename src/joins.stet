// Finds where the pieces on a page touch, and joins their ends.
//
// Ends are numbered: piece n starts at end 2n, and finishes at end 2n + 1.
part proofs/joins

import ./crossing { End, full_turn }
import ./design { Piece }
import ./geometry { Point, Span }
import ./nearby { Index }
import ./spots { Coordinate, Spot, max_coordinate, squared_distance }

// In page units. It's the usual width of the ink, so ends that seem to touch do.
pub const default_gap = 4.0

// In page units. A piece that's under a billionth of the design's size is a dot, and one that's
// under a hundred-thousandth is tiny.
const least_length = 1e-6
const tiny_length = 0.01

// Most ends are put on a coarse grid, so that those that are meant to meet do, even if their
// numbers were rounded. That would swallow a tiny piece, so the ends on and around one stay on the
// fine grid.
table Grid | steps_per_page_unit: F64 | step: Int {
  coarse   | 1e3                      | 100_000
  fine     | 1e8                      | 1
}

// On either grid, rounding to spots can change the distance between two ends by √2 steps, and
// rounding a reach can change that by half a step.
const rounding_steps = 2

// Whether these are two different ends, each within the other's reach.
pub spec fn can_join(ends: [End?], a: Int, b: Int) -> Bool {
  0 <= a < ends.size
    and 0 <= b < ends.size
    and a != b
    and ends[a] is some(one)
    and ends[b] is some(other)
    and crossing.touches(one, other)
}

// Whether `a` was given a partner at least as straight as `b` would have been.
spec fn did_as_well(ends: [End?], partners: [Size?], a: Int, b: Int) -> Bool {
  0 <= a < ends.size
    and a < partners.size
    and 0 <= b < ends.size
    and partners[a] is some(partner)
    and partner < ends.size
    and ends[a] is some(end)
    and ends[partner] is some(chosen)
    and ends[b] is some(passed_over)
    and crossing.turn(end, chosen) <= crossing.turn(end, passed_over)
}

// Whether joins go both ways, and only between ends that touch.
pub spec fn is_pairing(ends: [End?], partners: [Size?]) -> Bool {
  partners.size == ends.size and every a in 0..ends.size {
    if partners[a] is some(b) { can_join(ends, a, b) and partners[b] == a }
  }
}

// Whether a pair that touches is only passed over for one that's at least as straight.
pub spec fn is_straightest_first(ends: [End?], partners: [Size?]) -> Bool {
  every a in 0..ends.size, b in 0..ends.size {
    if can_join(ends, a, b) {
      did_as_well(ends, partners, a, b) or did_as_well(ends, partners, b, a)
    }
  }
}

// Returns the partner of each end, or none if it's loose.
pub fn join(ends: [End?]) -> List<Size?> {
  claim is_pairing(ends, result) and is_straightest_first(ends, result)

  // The ends that aren't a dot's, and their numbers.
  var here = List<End>(), members = List<Size>()
  for number, maybe in ends {
    invariant is_listed(ends[..number], members, here)

    here.push(maybe else continue)
    members.push(number)
  }

  pairs = crossing.pair_ends(here)
  var partners: List<Size?> = List.filled(ends.size, none)
  for at, member in members {
    partners[member] = if pairs[at] is some(other) { members[other] } else { none }
  }

  prove every at in 0..members.size { is_settled(ends, partners, members[at]) } by {
    member_is_settled(ends, members, here, pairs, partners, at)
  }

  proof all_settled(ends, partners)
  partners
}

// Returns the two ends of each piece, which can touch others that are no more than `gap` page units
// away. A dot has no direction to continue in, so its ends are none.
pub fn find_ends(pieces: [Piece], gap: F64) -> List<End?> {
  claim result.size == 2 * pieces.size

  var ends = List<End?>(), tiny_ends = List<End>(), coarse_spots = List<(Size, Spot)>()
  for piece in pieces {
    length = geometry.polyline_length(geometry.flatten(piece.spans))
    if length < least_length {
      ends.grow_by(2, none)
      continue
    }

    reach = reach_of(length, gap)
    for span in [piece.spans[0], piece.spans[piece.spans.size - 1].reversed()] {
      end = end_of(span, reach)
      if length < tiny_length {
        tiny_ends.push(end)
      } else {
        coarse_spots.push((ends.size, Grid.coarse.spot(span.start)))
      }

      ends.push(end)
    }
  }

  index = Index(tiny_ends.map(end => end.spot))
  for (number, spot) in coarse_spots {
    end = ends[number] else panic("a dot has no spot")
    ends[number] = beside_tiny(end, tiny_ends, index) else End { ..end, spot }
  }

  // Ends on one spot share the shortest reach there. Otherwise a traced line could jump over one
  // of its own tiny pieces, and leave that for a stroke of its own.
  var shortest = Map<Spot, Coordinate>()
  for maybe in ends {
    end = maybe else continue
    edit reach = shortest.get_or_insert(end.spot, end.reach)
    reach = min(reach, end.reach)
  }

  ends.map(maybe => {
    end = try maybe
    End { ..end, reach: shortest.get(end.spot) else panic("every spot was listed") }
  })
}

// Returns none if no tiny piece ends close by. An end that touches one counts as being at the same
// point, and so reaches no farther than it does.
fn beside_tiny(end: End, tiny_ends: [End], index: Index) -> End? {
  close = Grid.fine.length(tiny_length)
  neighbors = index.near(end.spot, close)
    .map(number => tiny_ends[number])
    .filter(tiny => squared_distance(end.spot, tiny.spot) <= close * close)
  if neighbors.is_empty() { return none }

  var reach = end.reach
  for tiny in neighbors {
    if crossing.touches(end, tiny) { reach = min(reach, tiny.reach) }
  }

  End { ..end, reach }
}

// An end reaches across the gap, or half its piece's length if that's less, however it's rounded.
fn reach_of(length: F64, gap: F64) -> Coordinate {
  reach = Grid.coarse.reach(min(gap, length / 2))
  if length < tiny_length { min(reach, Grid.fine.reach(length / 2)) } else { reach }
}

fn Grid.reach(self, length: F64) -> Coordinate {
  steps = (length * @steps_per_page_unit + F64(rounding_steps)).round()

  // A reach that's longer than the page acts the same as one that just covers it.
  steps.to_int_clamped(rounding_steps, max_coordinate / @step) * @step
}

fn Grid.length(self, length: F64) -> Coordinate {
  steps = geometry.nearest_step(length * @steps_per_page_unit)
  (steps.to_int(0, max_coordinate / @step) else panic("it's on the page")) * @step
}

fn Grid.spot(self, at: Point) -> Spot { Spot { x: @length(at.x), y: @length(at.y) } }

fn end_of(span: Span, reach: Coordinate) -> End {
  outward = span.direction_at_start()
  degrees = outward.y.atan2(outward.x).to_degrees().floor_mod(360.0)
  angle = geometry.nearest_step(degrees / 360 * F64(full_turn))
  End {
    spot: Grid.fine.spot(span.start),
    reach,
    heading: (angle.to_int() else panic("an angle is finite")).floor_mod(full_turn),
    curl: curl_at_start(span, outward),
  }
}

// The curvature of the circle that leaves in the same direction and meets the span a little way
// along, times 10,000. It only settles ties, so all very tight curls may count as equal.
fn curl_at_start(span: Span, outward: Point) -> i16 {
  chord = span.at(0.25) - span.start
  if span.is_line() or chord.length_squared() == 0 { return 0 }
  curvature = 2 * outward.cross(chord) / chord.length_squared()
  i16((curvature * 10_000).round().to_int_clamped(-30_000, 30_000))
}
