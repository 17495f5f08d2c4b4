// Measures what the order of the strokes goes by: each one's box, its area and its two ends.
import ./design { Piece }
import ./geometry { Bounds, Span }
import ./order { Figure, Footprint, Rect }
import ./strokes { Stroke, position }

pub fn footprint_of(pieces: [Piece], partners: [Size?], stroke: Stroke) -> Footprint {
  start = position(pieces, stroke.first_end())
  Footprint {
    figure: figure_of(pieces, partners, stroke),
    start,
    end: if stroke.is_loop(partners) { start } else { position(pieces, stroke.last_end()) },
  }
}

// A stroke is always measured in the same direction, so that turning it round can't change how its
// box or its area is rounded.
pub fn figure_of(pieces: [Piece], partners: [Size?], stroke: Stroke) -> Figure {
  measure(pieces, stroke.in_standard_direction(), stroke.is_loop(partners))
}

fn measure(pieces: [Piece], stroke: Stroke, is_loop: Bool) -> Figure {
  spans = stroke.spans(pieces)
  Figure { box: box_around(spans), area: if is_loop { area_inside(spans) } else { none } }
}

fn box_around(spans: [Span]) -> Rect {
  Bounds { low, high } = Bounds.around(spans.flat_map(span => span.outermost()))
  Rect {
    left: hundredths(low.x),
    top: hundredths(low.y),
    right: hundredths(high.x),
    bottom: hundredths(high.y),
  }
}

// In square hundredths.
fn area_inside(spans: [Span]) -> Size {
  area = geometry.signed_area(geometry.flatten(spans)).abs()
  geometry.nearest_step(area * 10_000).to_int() else panic("it's on the page")
}

fn hundredths(length: F64) -> i32 {
  i32(geometry.nearest_step(length * 100).to_int() else panic("it's on the page"))
}

pub proof fn reversed_keeps_figure(
  pieces: [Piece],
  partners: [Size?],
  stroke: Stroke,
  backward: Stroke,
) {
  require strokes.is_two_way(partners), stroke.is_whole(partners), backward.is_reverse_of(stroke)
  claim if figure_of(pieces, partners, backward) returns one
      and figure_of(pieces, partners, stroke) returns other {
    one == other
  }

  strokes.reversed_keeps_lesser_way(stroke, backward)
}
