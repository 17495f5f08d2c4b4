// Finds the spots that are near another, without looking at them all.
//
// Neighboring spots are put in bunches, each with a box around it. Neighboring boxes are bunched in
// the same way, and so on, up to a few boxes that cover everything. A search only opens the boxes
// that it reaches, so it's as quick in the finest detail as across the page.
import ./spots { Coordinate, Spot, max_coordinate }

const bunch_size = 8

data Area { low: Spot, high: Spot }

spec fn Area.holds(self, other: Area) -> Bool {
  @low.x <= other.low.x
    and other.high.x <= @high.x
    and @low.y <= other.low.y
    and other.high.y <= @high.y
}

fn Area.is_within_reach(self, of: Spot, reach: Coordinate) -> Bool {
  @low.x - reach <= of.x <= @high.x + reach and @low.y - reach <= of.y <= @high.y + reach
}

// Whether the two are no farther apart than this, either across or down.
pub spec fn is_near(a: Spot, b: Spot, reach: Int) -> Bool {
  (a.x - b.x).abs() <= reach and (a.y - b.y).abs() <= reach
}

// Whether there's a box around each bunch of the inner ones.
spec fn is_around(outer: [Area], inner: [Area]) -> Bool {
  outer.size == (inner.size + bunch_size - 1) / bunch_size
    and every at, area in inner { outer[at / bunch_size].holds(area) }
}

pub type Index {
  pub readonly spots: List<Spot>,
  order: List<Size>,         // the spots' numbers, with neighbors together
  levels: List<List<Area>>,  // from the boxes around the bunches in `order`, up to the widest
}
  claim every number in @order { number < @spots.size }
  claim every number in 0..@spots.size { @order.has(number) }
  claim @levels.size > 0 and @levels[0].size == (@order.size + bunch_size - 1) / bunch_size
  claim every at, number in @order {
    @levels[0][at / bunch_size].holds(Area { low: @spots[number], high: @spots[number] })
  }
  claim every level in 1..@levels.size { is_around(@levels[level], @levels[level - 1]) }

pub fn Index.new(take spots: List<Spot>) -> Index {
  claim result.spots == old spots

  keys = spots.map(z_order)
  var order = List.filled_by(spots.size, number => Size(number))
  order.sort_by(number => keys[number])
  var levels: List<List<Area>> = [
    around(order.map(number => Area { low: spots[number], high: spots[number] })),
  ]
  while levels[levels.size - 1].size > bunch_size {
    decreases levels[levels.size - 1].size

    levels.push(around(levels[levels.size - 1]))
  }

  Index { spots, order, levels }
}

// Interleaves the bits of the two coordinates, so that sorting by this keeps most neighbors
// together.
fn z_order(spot: Spot) -> Int {
  grain = max_coordinate / (1 << 31) + 1
  (x, y) = (spot.x / grain, spot.y / grain)
  var key = 0
  for bit in 0..31 {
    key |= (((x >> bit) & 1) << (2 * bit)) | (((y >> bit) & 1) << (2 * bit + 1))
  }

  key
}

fn around(inner: [Area]) -> List<Area> {
  claim is_around(result, inner)

  var outer = List<Area>()
  for at, area in inner {
    invariant is_around(outer, inner[..at])

    if at % bunch_size == 0 { outer.push(area) }
    Area { low, high } = outer[at / bunch_size]
    outer[at / bunch_size] = Area {
      low: Spot { x: min(low.x, area.low.x), y: min(low.y, area.low.y) },
      high: Spot { x: max(high.x, area.high.x), y: max(high.y, area.high.y) },
    }
  }

  outer
}

// Returns the numbers of all the spots that are this near, and of a few others, in no set order.
pub fn Index.near(self, spot: Spot, reach: Coordinate) -> List<Size> {
  claim every number in result { number < @spots.size }
  claim every number, other in @spots {
    if is_near(spot, other, reach) { result.has(number) }
  }

  var open = List.filled_by(@levels[@levels.size - 1].size, at => Size(at))
  for level in reverse 1..@levels.size {
    invariant every at in open { at < @levels[level - 1].size }
    invariant every at, area in @levels[level - 1] {
      if area.is_within_reach(spot, reach) { open.has(at) }
    }

    open = look_inside(@levels[level], @levels[level - 1], open, spot, reach)
  }

  var found = List<Size>()
  for done, at in open {
    invariant every place, number in @order {
      if open[..done].has(place / bunch_size) and is_near(spot, @spots[number], reach) {
        found.has(number)
      }
    }

    if @levels[0][at].is_within_reach(spot, reach) {
      found.extend(@order[at * bunch_size..min((at + 1) * bunch_size, @order.size)])
    }
  }

  prove every place, number in @order {
    if is_near(spot, @spots[number], reach) { open.has(place / bunch_size) }
  }

  found
}

// Returns the positions of the inner boxes that are in those of the `open` ones that are within
// reach.
fn look_inside(
  outer: [Area],
  inner: [Area],
  open: [Size],
  spot: Spot,
  reach: Coordinate,
) -> List<Size> {
  proved require is_around(outer, inner) and every at in open { at < outer.size }
  claim every at in result { at < inner.size }
  claim every at, area in inner {
    if open.has(at / bunch_size) and area.is_within_reach(spot, reach) { result.has(at) }
  }

  var found = List<Size>()
  found.reserve(bunch_size * open.size)
  for at in open {
    if not outer[at].is_within_reach(spot, reach) { continue }
    for below in at * bunch_size..min((at + 1) * bunch_size, inner.size) { found.push(below) }
  }

  found
}
