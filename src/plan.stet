// Puts the steps together: which strokes there are, in what order, and in which frames.
import ./design { Piece }
import ./geometry { Bounds, Point }
import ./joins
import ./order { Figure, Footprint, Rect }
import ./pace { Pace, Time }
import ./page { Page }
import ./strokes { Stroke }
import ./timeline { Slot }

// How long the pen takes to arrive before the first stroke, and to leave after the last.
const entrance_time = 450_000
const exit_time = 600_000

pub data Plan {
  page: Page,
  strokes: List<Stroke>,
  paces: List<Pace>,  // one for each stroke
  slots: List<Slot>,  // a lift, and then a stroke and a lift for each stroke
}

pub fn Plan.lift_before(self, stroke: Size) -> Slot { @slots[2 * stroke] }

pub fn Plan.slot_of(self, stroke: Size) -> Slot { @slots[2 * stroke + 1] }

pub fn Plan.last_lift(self) -> Slot { @slots[2 * @strokes.size] }

// `gap` is how far apart two ends may be and still touch, in page units.
pub fn make(take page: Page, gap: F64, frames: u32) -> Plan {
  // Every piece is drawn exactly once.
  claim identical(result.page, page)
  claim every piece in 0..page.pieces.size { strokes.times_drawn(result.strokes, piece) == 1 }

  // Stroke times and pen lifts add up to the requested number of frames.
  claim result.slots.size == 2 * result.strokes.size + 1 and timeline.is_back_to_back(result.slots)
  claim result.slots.sum(slot => slot.frames) == frames
  claim if frames >= result.slots.size {
    every slot in result.slots { slot.frames >= 1 }
  }

  // The last frame shows the finished drawing.
  claim if frames > 0 { result.last_lift().frames >= 1 }

  // Each stroke has its own pace, and each move's frames are in proportion to its unhurried time.
  claim result.paces.size == result.strokes.size and every at, stroke in result.strokes {
    result.paces[at] == pace.along(geometry.flatten(stroke.spans(page.pieces)))
  }

  claim timeline.is_in_proportion(
    result.slots,
    frames,
    move_times(page.pieces, result.strokes, result.paces),
  )

  partners = joins.join(joins.find_ends(page.pieces, gap))
  ordered = strokes.follow(partners, starts_in_order(page.pieces, partners))
  paces = ordered.map(stroke => pace.along(geometry.flatten(stroke.spans(page.pieces))))
  slots = timeline.share(frames, move_times(page.pieces, ordered, paces))
  Plan { page, strokes: ordered, paces, slots }
}

// How long each lift and each stroke would take unhurried, in the order of a plan's slots.
fn move_times(pieces: [Piece], ordered: [Stroke], paces: [Pace]) -> List<Time> {
  require paces.size == ordered.size
  claim result.size == 2 * ordered.size + 1
  claim every at, one in paces { result[2 * at + 1] == one.step_times.sum() }

  List.filled_by(2 * ordered.size + 1, move => {
    if move % 2 == 1 { paces[move / 2].time() } else { lift_time(pieces, ordered, move / 2) }
  })
}

fn lift_time(pieces: [Piece], ordered: [Stroke], next: Size) -> Time {
  if next == 0 { return entrance_time }
  if next == ordered.size { return exit_time }
  pace.lift_time(
    position(pieces, ordered[next - 1].last_end()),
    position(pieces, ordered[next].first_end()),
  )
}

// Returns the end at which each stroke starts, in the order in which they're drawn.
fn starts_in_order(pieces: [Piece], partners: [Size?]) -> List<Size> {
  var footprints = List<Footprint>(), choices = List<(Size, Size)>()
  for stroke in strokes.find(partners) {
    polyline = geometry.flatten(stroke.spans(pieces))
    is_open = partners[stroke.first_end()] is none
    (start, end) = if is_open {
      (stroke.first_end(), stroke.last_end())
    } else {
      only = loop_start(pieces, partners, stroke, geometry.is_clockwise(polyline))
      (only, only)
    }

    choices.push((start, end))
    footprints.push(Footprint {
      figure: Figure {
        box: box_around(polyline),
        area: if is_open { none } else { area_inside(polyline) },
      },
      start: position(pieces, start),
      end: position(pieces, end),
    })
  }

  order.arrange(footprints).map(visit => {
    (start, end) = choices[visit.stroke]
    if visit.is_reversed { end } else { start }
  })
}

// A hand starts a closed shape near its top, at a corner if it has one, and goes counterclockwise.
fn loop_start(pieces: [Piece], partners: [Size?], stroke: Stroke, is_clockwise: Bool) -> Size {
  joints =
    stroke.entries.map(entry => (entry, partners[entry] else panic("a loop has no loose end")))
  (onward, backward) = joints.min_by(((entry, partner)) => {
    at = position(pieces, entry)
    (not is_corner(pieces, entry, partner), at.y.round(), at.x)
  }) else panic("a stroke has a piece")

  if is_clockwise { backward } else { onward }
}

fn is_corner(pieces: [Piece], end: Size, partner: Size) -> Bool {
  one_way = strokes.spans_from(pieces, end)[0].direction_at_start()
  other_way = strokes.spans_from(pieces, partner)[0].direction_at_start()
  one_way.dot(other_way) > (150.0).to_radians().cos()
}

fn position(pieces: [Piece], end: Size) -> Point { strokes.spans_from(pieces, end)[0].start }

fn box_around(polyline: [Point]) -> Rect {
  Bounds { low, high } = Bounds.around(polyline)
  Rect {
    left: hundredths(low.x),
    top: hundredths(low.y),
    right: hundredths(high.x),
    bottom: hundredths(high.y),
  }
}

// In square hundredths. The first rounding drops the arithmetic's noise, which could otherwise tip
// two equal areas to different sides of a half.
fn area_inside(polyline: [Point]) -> Size {
  area = geometry.signed_area(polyline).abs() * 10_000
  area.round_to(3).round().to_int() else panic("it's on the page")
}

fn hundredths(length: F64) -> i32 {
  i32((length * 100).round().to_int() else panic("it's on the page"))
}
