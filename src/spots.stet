// Places on the page in whole numbers, so that comparing them is exact.
import ./geometry { Point }

pub const max_coordinate = 200_000_000_000  // Lengths are in hundred-millionths of a page unit.

pub type Coordinate = Int where 0 <= it <= max_coordinate

pub data Spot { x: Coordinate, y: Coordinate }

pub fn squared_distance(a: Spot, b: Spot) -> i128 {
  (across, down) = (i128(a.x - b.x), i128(a.y - b.y))
  across * across + down * down
}

pub fn Spot.is_within(self, reach: Coordinate, other: Spot) -> Bool {
  squared_distance(self, other) <= i128(reach) * reach
}

// How finely a measurement in page units is rounded. `step` is in a spot's own units.
pub table Grid | steps_per_page_unit: F64 | step: Int {
  coarse       | 1e3                      | 100_000
  fine         | 1e8                      | 1
}

pub fn Grid.length(self, length: F64) -> Coordinate {
  steps = geometry.nearest_step(length * @steps_per_page_unit)
  (steps.to_int(0, max_coordinate / @step) else panic("it's on the page")) * @step
}

pub fn Grid.spot(self, at: Point) -> Spot { Spot { x: @length(at.x), y: @length(at.y) } }

// On either grid, rounding to spots can change the distance between two ends by √2 steps, and
// rounding a reach can change that by half a step.
const rounding_steps = 2

// Returns a reach that covers this length, however the spots at its two ends are rounded.
pub fn Grid.reach(self, length: F64) -> Coordinate {
  steps = (length * @steps_per_page_unit + F64(rounding_steps)).round()

  // A reach that's longer than the page acts the same as one that just covers it.
  steps.to_int_clamped(rounding_steps, max_coordinate / @step) * @step
}
