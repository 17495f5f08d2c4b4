// Keeps sums of short decimals exact. Ties between pieces are settled by their very coordinates, so
// 0.1 + 0.2 has to be the 0.3 that would be typed, and not 0.30000000000000004.
import ../geometry { Point, point }

// `size` is that of the terms which `value` was added up from, since its noise comes from them.
pub fn without_noise(value: F64, size: F64) -> F64 {
  // This keeps 13 digits. Only these powers of ten are exact.
  places = (12 - size.log10().floor()).to_int(0, 22) else return value
  unit = (10.0).powi(places)
  short = (value * unit).round() / unit
  if short.is_near(value, 4 * F64.epsilon() * size) { short } else { value }
}

pub fn add(a: F64, b: F64) -> F64 {
  if a == 0 or b == 0 { a + b } else { without_noise(a + b, a.abs() + b.abs()) }
}

pub fn add_points(a: Point, b: Point) -> Point { point(add(a.x, b.x), add(a.y, b.y)) }
