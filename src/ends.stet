// Measures the ends of the pieces on a page: where each is, how far it reaches, and how it leaves.
//
// Ends are numbered: piece n starts at end 2n, and finishes at end 2n + 1.
import ./design { Piece }
import ./geometry { Point, Span }
import ./nearby { Index }
import ./pairing { End, Heading, full_turn }
import ./spots { Coordinate, Grid, Spot, max_coordinate }

// In page units. It's the usual width of the ink, so ends that seem to touch do.
pub const default_gap = 4.0

// In page units. A piece that's under a billionth of the design's size is a dot, and one that's
// under a hundred-thousandth is tiny.
const least_length = 1e-6
const tiny_length = 0.01

type Scale = dot | tiny | ordinary

fn scale_of(length: F64) -> Scale {
  if length < least_length { :dot } else if length < tiny_length { :tiny } else { :ordinary }
}

// An end, as far as its own piece decides it.
data Tip { at: Point, scale: Scale, own_reach: Coordinate, heading: Heading = 0, curl: i16 = 0 }

// Returns the two ends of each piece, which can touch others that are no more than `gap` page units
// away.
pub fn find_ends(pieces: [Piece], gap: F64) -> List<End> {
  claim result.size == 2 * pieces.size

  tips = tips_of(pieces, gap)
  tiny_ends = TinyEnds(tips)
  places = tips.map(tip => place_of(tip, tiny_ends))
  reaches = reach_at_each_spot(tips, places, tiny_ends)
  List.filled_by(tips.size, number => {
    (tip, spot) = (tips[number], places[number].spot)
    reach = reaches.get(spot) else panic("every spot has a reach")
    End { spot, reach, heading: tip.heading, curl: tip.curl, is_dot: tip.scale is :dot }
  })
}

fn tips_of(pieces: [Piece], gap: F64) -> List<Tip> {
  claim result.size == 2 * pieces.size

  var tips = List<Tip>()
  for piece in pieces {
    length = geometry.polyline_length(geometry.flatten(piece.spans))
    tips.push(tip_at_start(piece.spans[0], length, gap))
    tips.push(tip_at_start(piece.spans[piece.spans.size - 1].reversed(), length, gap))
  }

  tips
}

// `length` is that of the span's whole piece.
fn tip_at_start(span: Span, length: F64, gap: F64) -> Tip {
  tip = Tip { at: span.start, scale: scale_of(length), own_reach: own_reach_of(length, gap) }
  if tip.scale is :dot { return tip }
  outward = span.direction_at_start()
  Tip { ..tip, heading: heading_of(outward), curl: curl_at_start(span, outward) }
}

// The ends of the tiny pieces, on the fine grid.
type TinyEnds { index: Index, own_reaches: List<Coordinate> }

fn TinyEnds.new(tips: [Tip]) -> TinyEnds {
  tiny = tips.filter(tip => tip.scale is :tiny)
  TinyEnds {
    index: Index(tiny.map(tip => Grid.fine.spot(tip.at))),
    own_reaches: tiny.map(tip => tip.own_reach),
  }
}

fn TinyEnds.has_one_beside(self, at: Point) -> Bool {
  (spot, close) = (Grid.fine.spot(at), Grid.fine.length(tiny_length))
  @index.near(spot, close).any(number => spot.is_within(close, @index.spots[number]))
}

// Returns the own reach of each that touches an end with this spot and reach. None of them
// reaches as far as `tiny_length`, so the search can stop there.
fn TinyEnds.reaches_touching(self, spot: Spot, reach: Coordinate) -> List<Coordinate> {
  @index.near(spot, min(reach, Grid.fine.length(tiny_length)))
    .filter(number => spot.is_within(min(reach, @own_reaches[number]), @index.spots[number]))
    .map(number => @own_reaches[number])
}

data Place { spot: Spot, is_beside_tiny: Bool = false }

// Most ends are put on the coarse grid, so that those that are meant to meet do, even if their
// numbers were rounded. That would swallow a tiny piece, so the ends on and beside one go on the
// fine grid. A dot's are kept off the page, so that no search has to pass over them.
fn place_of(tip: Tip, tiny_ends: TinyEnds) -> Place {
  match tip.scale {
    :dot => Place { spot: Spot { x: max_coordinate, y: max_coordinate } }
    :tiny => Place { spot: Grid.fine.spot(tip.at) }
    :ordinary if tiny_ends.has_one_beside(tip.at) => Place {
      spot: Grid.fine.spot(tip.at),
      is_beside_tiny: true,
    }
    :ordinary => Place { spot: Grid.coarse.spot(tip.at) }
  }
}

// All the ends on one spot have the same reach. It's the shortest own reach of any of them, or of a
// tiny piece's end that an ordinary one there touches. Otherwise a traced line could jump over one
// of its own short pieces, and leave that for a stroke of its own.
fn reach_at_each_spot(tips: [Tip], places: [Place], tiny_ends: TinyEnds) -> Map<Spot, Coordinate> {
  var reaches = Map<Spot, Coordinate>()
  for number, tip in tips {
    Place { spot, is_beside_tiny } = places[number]
    edit reach = reaches.get_or_insert(spot, tip.own_reach)
    reach = min(reach, tip.own_reach)
    if is_beside_tiny {
      for other in tiny_ends.reaches_touching(spot, tip.own_reach) { reach = min(reach, other) }
    }
  }

  reaches
}

// An end's own reach is the gap, or half its piece's length if that's less. The coarse grid allows
// too much for rounding to measure half a tiny piece.
fn own_reach_of(length: F64, gap: F64) -> Coordinate {
  reach = Grid.coarse.reach(min(gap, length / 2))
  if scale_of(length) is :tiny { min(reach, Grid.fine.reach(length / 2)) } else { reach }
}

fn heading_of(outward: Point) -> Heading {
  degrees = outward.y.atan2(outward.x).to_degrees().floor_mod(360.0)
  angle = geometry.nearest_step(degrees / 360 * F64(full_turn))
  (angle.to_int() else panic("an angle is finite")).floor_mod(full_turn)
}

// The curvature of the circle that leaves in the same direction and meets the span a little way
// along, times 10,000. It only settles ties, so all very tight curls may count as equal.
fn curl_at_start(span: Span, outward: Point) -> i16 {
  chord = span.at(0.25) - span.start
  if span.is_line() or chord.length_squared() == 0 { return 0 }
  curvature = 2 * outward.cross(chord) / chord.length_squared()
  i16((curvature * 10_000).round().to_int_clamped(-30_000, 30_000))
}
