// Finds where the pieces on a page touch, and joins their ends.
//
// Ends are numbered: piece n starts at end 2n, and finishes at end 2n + 1.
import graph
import ./crossing { Coordinate, End, Spot, full_turn, max_coordinate }
import ./design { Piece }
import ./geometry { Point, Span }

// In page units. It's the usual width of the ink, so ends that seem to touch do.
pub const default_gap = 4.0

const steps_per_page_unit = 1000.0

// Two ends at the same point may be rounded to neighboring spots.
const least_reach = 2

// Returns the partner of each end, or none if it's loose. Ends can be joined if they're no more
// than `gap` page units apart.
pub fn join(pieces: [Piece], gap: F64) -> List<Size?> {
  claim result.size == 2 * pieces.size

  numbered = find_ends(pieces, gap)
  ends = numbered.map(((_, end)) => end)
  var partners: List<Size?> = List.filled(2 * pieces.size, none)
  for members in find_crossings(ends, to_reach(gap)) {
    for at, partner in crossing.pair_ends(members.map(member => ends[member])) {
      if partner is some(other) {
        partners[numbered[members[at]].0] = numbered[members[other]].0
      }
    }
  }

  partners
}

// Returns each end with its number. A dot has no direction to continue in, so it has no ends.
fn find_ends(pieces: [Piece], gap: F64) -> List<(Size, End)> {
  var ends = List<(Size, End)>()
  for index, piece in pieces {
    length = geometry.polyline_length(geometry.flatten(piece.spans))
    if length * steps_per_page_unit < 1 { continue }
    reach = to_reach(min(gap, length / 2))
    ends.push((2 * index, end_of(piece.spans[0], reach)))
    ends.push((2 * index + 1, end_of(piece.spans[piece.spans.size - 1].reversed(), reach)))
  }

  // Ends on one spot share the shortest reach there. Otherwise a traced line could jump over one
  // of its own tiny pieces, and leave that for a stroke of its own.
  var shortest = Map<Spot, Coordinate>()
  for (_, end) in ends {
    edit reach = shortest.get_or_insert(end.spot, end.reach)
    reach = min(reach, end.reach)
  }

  ends.map(((number, end)) => {
    (number, End { ..end, reach: shortest.get(end.spot) else panic("every spot was listed") })
  })
}

// A reach that's longer than the page acts the same as one that just covers it.
fn to_reach(length: F64) -> Coordinate {
  (length * steps_per_page_unit).round().to_int_clamped(least_reach, max_coordinate)
}

fn to_coordinate(position: F64) -> Coordinate {
  (position * steps_per_page_unit).round().to_int(0, max_coordinate) else panic("it's on the page")
}

fn end_of(span: Span, reach: Coordinate) -> End {
  outward = span.direction_at_start()
  angle = outward.y.atan2(outward.x).to_degrees() / 360 * F64(full_turn)
  End {
    spot: Spot { x: to_coordinate(span.start.x), y: to_coordinate(span.start.y) },
    reach,
    heading: (angle.round().to_int() else panic("an angle is finite")).floor_mod(full_turn),
    curl: curl_at_start(span, outward),
  }
}

// The curvature of the circle that leaves in the same direction and meets the span a little way
// along, times 10,000. It only settles ties, so all very tight curls may count as equal.
fn curl_at_start(span: Span, outward: Point) -> i16 {
  chord = span.at(0.25) - span.start
  if chord.length_squared() == 0 { return 0 }
  curvature = 2 * outward.cross(chord) / chord.length_squared()
  i16((curvature * 10_000).round().to_int_clamped(-30_000, 30_000))
}

// Groups the ends, by their positions in the list, so that any two that touch are in one group.
fn find_crossings(ends: [End], longest_reach: Coordinate) -> List<List<Size>> {
  require longest_reach > 0

  var groups = graph.UnionFind.new()
  var first_on_spot = Map<Spot, Size>()
  var cells = Map<(Int, Int), List<Size>>()
  for index, end in ends {
    if first_on_spot.get(end.spot) is some(first) {
      _ = groups.union(first, index)
      continue
    }

    first_on_spot[end.spot] = index
    (column, row) = (end.spot.x / longest_reach, end.spot.y / longest_reach)
    for near_column in column - 1..=column + 1 {
      for near_row in row - 1..=row + 1 {
        neighbors = cells.get((near_column, near_row)) else continue
        for other in neighbors {
          if crossing.touches(end, ends[other]) { _ = groups.union(other, index) }
        }
      }
    }

    cells.get_or_insert((column, row), []).push(index)
  }

  var members = Map<Size, List<Size>>()
  for index, label in groups.labels(ends.size) { members.get_or_insert(label, []).push(index) }
  members.values()
}
