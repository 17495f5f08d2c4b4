// Fits a design to the page, so that later steps see the same sizes whatever units it was drawn in.
import ./design { Piece }
import ./geometry { Bounds, Point, Span, point }

// The length of the design's longer side, in page units.
pub const design_size = 1000.0
const margin = 100.0

pub data Page {
  size: Point,
  // In an order and direction that depend only on their shapes, so that no later tie is settled by
  // how the design was written.
  pieces: List<Piece>,
  // The length of the design's longer side, in its own units.
  extent: F64,
}

pub fn fit(pieces: [Piece]) -> Page {
  require pieces.size > 0

  // No piece of the design is lost or repeated.
  claim result.pieces.size == pieces.size
  claim every number: Int {
    result.pieces.count(piece => piece.number == number)
      == pieces.count(piece => piece.number == number)
  }

  ordered = pieces.map(in_standard_direction).sorted_by(piece => shape_key(piece.spans))
  bounds = Bounds.around(ordered.flat_map(piece => {
    around_piece = Bounds.around(geometry.flatten(piece.spans))
    [around_piece.low, around_piece.high]
  }))

  longer_side = (bounds.high - bounds.low).max_abs_component()
  extent = if longer_side > 0 { longer_side } else { 1.0 }  // Any scale will do for a single dot.
  Page {
    size: place(bounds.high, bounds.low, extent) + point(margin, margin),
    pieces: ordered.map(piece => Piece {
      number: piece.number,
      spans: piece.spans.map(span => place_span(span, bounds.low, extent)),
    }),
    extent,
  }
}

// Converts a length from the design's own units.
pub fn Page.length_of(self, length: F64) -> F64 { length / @extent * design_size }

fn place(original: Point, origin: Point, extent: F64) -> Point {
  (original - origin) / extent * design_size + point(margin, margin)
}

fn place_span(span: Span, origin: Point, extent: F64) -> Span {
  Span {
    start: place(span.start, origin, extent),
    start_handle: place(span.start_handle, origin, extent),
    end_handle: place(span.end_handle, origin, extent),
    end: place(span.end, origin, extent),
  }
}

fn in_standard_direction(piece: Piece) -> Piece {
  backward = geometry.reversed(piece.spans)
  if shape_key(backward) < shape_key(piece.spans) {
    Piece { ..piece, spans: backward }
  } else {
    piece
  }
}

fn shape_key(spans: [Span]) -> List<u64> {
  var key = List<u64>()
  for span in spans {
    for control in span.controls() {
      // Adding zero turns -0 into 0.
      key.push((control.y + 0.0).ordered_bits())
      key.push((control.x + 0.0).ordered_bits())
    }
  }

  key
}
