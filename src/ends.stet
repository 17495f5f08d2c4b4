// Measures the ends of the pieces on a page.
//
// Ends are numbered: piece n starts at end 2n, and finishes at end 2n + 1.
import ./design { Piece }
import ./geometry { Point, Span }
import ./nearby { Index }
import ./pairing { End, full_turn }
import ./spots { Coordinate, Spot, max_coordinate, squared_distance }

// In page units. It's the usual width of the ink, so ends that seem to touch do.
pub const default_gap = 4.0

// In page units. A piece that's under a billionth of the design's size is a dot, and one that's
// under a hundred-thousandth is tiny.
const least_length = 1e-6
const tiny_length = 0.01

// Most ends are put on a coarse grid, so that those that are meant to meet do, even if their
// numbers were rounded. That would swallow a tiny piece, so the ends on and around one stay on the
// fine grid.
table Grid | steps_per_page_unit: F64 | step: Int {
  coarse   | 1e3                      | 100_000
  fine     | 1e8                      | 1
}

// On either grid, rounding to spots can change the distance between two ends by √2 steps, and
// rounding a reach can change that by half a step.
const rounding_steps = 2

// A dot's ends join nothing. They're kept off the page, so that no search has to pass over them.
const dot_end = End {
  spot: Spot { x: max_coordinate, y: max_coordinate },
  reach: 0,
  heading: 0,
  is_dot: true,
}

// Returns the two ends of each piece, which can touch others that are no more than `gap` page units
// away.
pub fn find_ends(pieces: [Piece], gap: F64) -> List<End> {
  claim result.size == 2 * pieces.size

  var ends = List<End>(), tiny_ends = List<End>(), coarse_spots = List<(Size, Spot)>()
  for piece in pieces {
    length = geometry.polyline_length(geometry.flatten(piece.spans))
    if length < least_length {
      ends.grow_by(2, dot_end)
      continue
    }

    reach = reach_of(length, gap)
    for span in [piece.spans[0], piece.spans[piece.spans.size - 1].reversed()] {
      end = end_of(span, reach)
      if length < tiny_length {
        tiny_ends.push(end)
      } else {
        coarse_spots.push((ends.size, Grid.coarse.spot(span.start)))
      }

      ends.push(end)
    }
  }

  index = Index(tiny_ends.map(end => end.spot))
  for (number, spot) in coarse_spots {
    end = ends[number]
    ends[number] = beside_tiny(end, tiny_ends, index) else End { ..end, spot }
  }

  // Ends on one spot share the shortest reach there. Otherwise a traced line could jump over one
  // of its own tiny pieces, and leave that for a stroke of its own.
  var shortest = Map<Spot, Coordinate>()
  for end in ends {
    edit reach = shortest.get_or_insert(end.spot, end.reach)
    reach = min(reach, end.reach)
  }

  ends.map(end => End { ..end, reach: shortest.get(end.spot) else panic("every spot was listed") })
}

// Returns none if no tiny piece ends close by. An end that touches one counts as being at the same
// point, and so reaches no farther than it does.
fn beside_tiny(end: End, tiny_ends: [End], index: Index) -> End? {
  close = Grid.fine.length(tiny_length)
  neighbors = index.near(end.spot, close)
    .map(number => tiny_ends[number])
    .filter(tiny => squared_distance(end.spot, tiny.spot) <= close * close)
  if neighbors.is_empty() { return none }

  var reach = end.reach
  for tiny in neighbors {
    if pairing.touches(end, tiny) { reach = min(reach, tiny.reach) }
  }

  End { ..end, reach }
}

// An end reaches across the gap, or half its piece's length if that's less, however it's rounded.
fn reach_of(length: F64, gap: F64) -> Coordinate {
  reach = Grid.coarse.reach(min(gap, length / 2))
  if length < tiny_length { min(reach, Grid.fine.reach(length / 2)) } else { reach }
}

fn Grid.reach(self, length: F64) -> Coordinate {
  steps = (length * @steps_per_page_unit + F64(rounding_steps)).round()

  // A reach that's longer than the page acts the same as one that just covers it.
  steps.to_int_clamped(rounding_steps, max_coordinate / @step) * @step
}

fn Grid.length(self, length: F64) -> Coordinate {
  steps = geometry.nearest_step(length * @steps_per_page_unit)
  (steps.to_int(0, max_coordinate / @step) else panic("it's on the page")) * @step
}

fn Grid.spot(self, at: Point) -> Spot { Spot { x: @length(at.x), y: @length(at.y) } }

fn end_of(span: Span, reach: Coordinate) -> End {
  outward = span.direction_at_start()
  degrees = outward.y.atan2(outward.x).to_degrees().floor_mod(360.0)
  angle = geometry.nearest_step(degrees / 360 * F64(full_turn))
  End {
    spot: Grid.fine.spot(span.start),
    reach,
    heading: (angle.to_int() else panic("an angle is finite")).floor_mod(full_turn),
    curl: curl_at_start(span, outward),
  }
}

// The curvature of the circle that leaves in the same direction and meets the span a little way
// along, times 10,000. It only settles ties, so all very tight curls may count as equal.
fn curl_at_start(span: Span, outward: Point) -> i16 {
  chord = span.at(0.25) - span.start
  if span.is_line() or chord.length_squared() == 0 { return 0 }
  curvature = 2 * outward.cross(chord) / chord.length_squared()
  i16((curvature * 10_000).round().to_int_clamped(-30_000, 30_000))
}
