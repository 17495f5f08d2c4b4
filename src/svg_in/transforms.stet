// Reads a `transform` attribute, and moves points by it.
import ../geometry { Point, point }
import ./decimals { without_noise }
import ./mistakes { Problem }
import ./numbers { Numbers }

// Takes (x, y) to across * x + down * y + origin.
pub data Transform { across: Point, down: Point, origin: Point }

pub const identity = translation(point(0, 0))

pub fn translation(origin: Point) -> Transform {
  Transform { across: point(1, 0), down: point(0, 1), origin }
}

pub fn Transform.place(self, at: Point) -> Point {
  if self == identity { return at }
  (across, down) = (@across * at.x, @down * at.y)
  (sum, size) = (across + down + @origin, across.abs() + down.abs() + @origin.abs())
  point(without_noise(sum.x, size.x), without_noise(sum.y, size.y))
}

// Transforms the step from one point to another.
pub fn Transform.stretch(self, step: Point) -> Point {
  Transform { ..self, origin: point(0, 0) }.place(step)
}

// Returns the transform that does `inner` first, and then this one.
pub fn Transform.around(self, inner: Transform) -> Transform {
  if inner == identity { return self }
  Transform {
    across: @stretch(inner.across),
    down: @stretch(inner.down),
    origin: @place(inner.origin),
  }
}

// Returns none if it flattens the page to a line or a point, since SVG then draws nothing.
pub fn read(text: Str) -> Transform? {
  if text.trim() == "none" { return identity }
  var input = Numbers(text, :bad_transform), whole = identity, is_flat = false
  while not input.is_at_end() {
    (name, values) = input.call()
    next = of_kind(name, values)
    whole = whole.around(next)
    is_flat = is_flat or flattens(next)
  }

  if is_flat { none } else { whole }
}

fn of_kind(name: Str, values: [F64]) -> Transform {
  match (name, values) {
    ("matrix", [a, b, c, d, e, f]) => Transform {
      across: point(a, b),
      down: point(c, d),
      origin: point(e, f),
    }
    ("translate", [x]) => translation(point(x, 0))
    ("translate", [x, y]) => translation(point(x, y))
    ("scale", [both]) => scaling(both, both)
    ("scale", [x, y]) => scaling(x, y)
    ("rotate", [degrees]) => rotation(degrees)
    ("rotate", [degrees, x, y]) =>
      translation(point(x, y)).around(rotation(degrees)).around(translation(point(-x, -y)))
    ("skewX", [degrees]) => Transform { ..identity, down: point(slope(degrees), 1) }
    ("skewY", [degrees]) => Transform { ..identity, across: point(1, slope(degrees)) }
    else => fail Problem.bad_transform
  }
}

fn scaling(x: F64, y: F64) -> Transform {
  Transform { ..identity, across: point(x, 0), down: point(0, y) }
}

fn rotation(degrees: F64) -> Transform {
  across = geometry.direction_exact_at_quarters(degrees)
  Transform { ..identity, across, down: across.perpendicular() }
}

fn slope(degrees: F64) -> F64 { degrees.floor_mod(180.0).to_radians().tan() }

// Each axis is scaled to about 1, so that tiny ones don't multiply to 0.
fn flattens(transform: Transform) -> Bool {
  (across, down) = (transform.across.max_abs_component(), transform.down.max_abs_component())
  across == 0 or down == 0 or (transform.across / across).cross(transform.down / down) == 0
}
