// Places on the page in whole numbers, so that comparing them is exact.

pub const max_coordinate = 200_000_000_000  // Lengths are in hundred-millionths of a page unit.

pub type Coordinate = Int where 0 <= it <= max_coordinate

pub data Spot { x: Coordinate, y: Coordinate }

pub fn squared_distance(a: Spot, b: Spot) -> i128 {
  (across, down) = (i128(a.x - b.x), i128(a.y - b.y))
  across * across + down * down
}
