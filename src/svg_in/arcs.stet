// Ellipses and their arcs, in a form that any transform keeps.
import math { pi, tau }
import ../geometry { Point, Span, point }

// An arc is measured from its start, since the center of a very flat one is too far off to be
// accurate. After an angle t, it's at start + outward (cos t - 1) + onward sin t.
pub data Arc {
  start: Point,
  end: Point,
  outward: Point,  // from the center to the start
  onward: Point,   // from the center to the point that's a quarter turn farther on
  sweep: F64,      // in radians
}

// How a path gives an arc. The radii are above 0.
pub data Bend { radii: Point, degrees: F64, is_large: Bool, is_clockwise: Bool }

pub fn Arc.between(start: Point, end: Point, bend: Bend) -> Arc {
  // The work is done where the ellipse is a circle. That grows if it's too small to reach.
  axis = geometry.direction_exact_at_quarters(bend.degrees)
  longer = bend.radii.max_abs_component()
  squeeze = bend.radii / longer
  half_chord = ((end - start) / 2.0).rotate(point(axis.x, -axis.y)).over(squeeze)
  reach = half_chord.x.hypot(half_chord.y)
  radius = max(longer, reach)
  shorter_way = 2 * (reach / radius).asin()
  sweep = if bend.is_large { tau - shorter_way } else { shorter_way }

  // It leaves its start at half its sweep to the chord.
  turn = if bend.is_clockwise { 1.0 } else { -1.0 }
  onward = (half_chord / reach * radius).rotate(point((sweep / 2).cos(), -turn * (sweep / 2).sin()))
  outward = onward.perpendicular() * -turn
  Arc {
    start,
    end,
    outward: outward.times(squeeze).rotate(axis),
    onward: onward.times(squeeze).rotate(axis),
    sweep,
  }
}

// A span that's any shorter would have no clear direction. It's a little over a typed arc's
// `least_sweep_degrees`, and making them equal would change where some arcs are cut.
const least_sweep_radians = 2e-5

// As for a typed arc, there's a cut at the ellipse's top, bottom and sides, to keep its box true.
pub fn Arc.spans(self) -> List<Span> {
  side = @onward.x.atan2(@outward.x).floor_mod(pi)
  top = @onward.y.atan2(@outward.y).floor_mod(pi)
  cuts = [side, side + pi, top, top + pi].filter(
    t => least_sweep_radians < t < @sweep - least_sweep_radians
  )

  var spans = List<Span>(), from = 0.0
  for to in cuts.sorted_by(t => t) + [@sweep] {
    // A span can only follow about a quarter turn closely.
    if to - from > 0.51 * pi {
      spans.push(@span(from, (from + to) / 2))
      from = (from + to) / 2
    }

    spans.push(@span(from, to))
    from = to
  }

  spans
}

fn Arc.span(self, from: F64, to: F64) -> Span {
  handle = 4.0 / 3.0 * ((to - from) / 4).tan()
  (start, end) = (@at(from), if to == @sweep { @end } else { @at(to) })
  Span {
    start,
    start_handle: start + @velocity(from) * handle,
    end_handle: end - @velocity(to) * handle,
    end,
  }
}

// A Z may have moved the end a little. That's spread along the arc, so that it gets no kink.
fn Arc.at(self, t: F64) -> Point {
  if t == 0 { return @start }
  @start + @offset(t) + (@end - @start - @offset(@sweep)) * (t / @sweep)
}

fn Arc.offset(self, t: F64) -> Point { @outward * (-2 * (t / 2).sin().powi(2)) + @onward * t.sin() }

fn Arc.velocity(self, t: F64) -> Point { @onward * t.cos() - @outward * t.sin() }

// Its points are center + across cos t + down sin t.
pub data Ellipse { center: Point, across: Point, down: Point }

// As a typed circle does, it starts at its top.
pub fn Ellipse.spans(self) -> List<Span> {
  if @down == @across.perpendicular() or @down == -@across.perpendicular() {
    return geometry.arc(@center, @across.x.hypot(@across.y), -90, 360)
  }

  t = (-@down.y).atan2(-@across.y)
  outward = @across * t.cos() + @down * t.sin()
  onward = @down * t.cos() - @across * t.sin()
  top = @center + outward
  Arc { start: top, end: top, outward, onward, sweep: tau }.spans()
}
