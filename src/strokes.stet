// Follows the joins between pieces to make strokes. Ends are numbered as in joins.stet.
import ./design { Piece }
import ./geometry { Span }

// What's drawn without lifting the pen, given as the end at which the pen enters each piece.
pub data Stroke { entries: List<Size> }

pub fn piece_of(end: Size) -> Size { end / 2 }

pub fn opposite(end: Size) -> Size {
  if end % 2 == 0 { end + 1 } else { end - 1 }
}

pub spec fn times_drawn(strokes: [Stroke], piece: Int) -> Int {
  strokes.sum(stroke => stroke.entries.count(end => end / 2 == piece))
}

// Whether the pen only passes from one piece to the next where they're joined.
spec fn follows_joins(entries: [Size], partners: [Size?]) -> Bool {
  every at in 1..entries.size {
    opposite(entries[at - 1]) < partners.size and partners[opposite(entries[at - 1])] == entries[at]
  }
}

// Draws a stroke from each of `starts` in turn, unless its piece has been drawn, and then from any
// piece that's left.
pub fn follow(partners: [Size?], starts: [Size]) -> List<Stroke> {
  require partners.size % 2 == 0
  claim every piece in 0..partners.size / 2 { times_drawn(result, piece) == 1 }
  claim every stroke in result {
    stroke.entries.size > 0 and follows_joins(stroke.entries, partners)
  }

  var strokes = List<Stroke>()
  var is_drawn = List.filled(partners.size / 2, false)
  for at in 0..starts.size + is_drawn.size {
    invariant every piece in 0..is_drawn.size {
      times_drawn(strokes, piece) == if is_drawn[piece] { 1 } else { 0 }
    }

    invariant every stroke in strokes {
      stroke.entries.size > 0 and follows_joins(stroke.entries, partners)
    }

    start = if at < starts.size { starts[at] } else { 2 * (at - starts.size) }
    if not is_drawn[piece_of(start)] { strokes.push(follow_one(partners, start, edit is_drawn)) }
  }

  strokes
}

fn follow_one(partners: [Size?], start: Size, edit is_drawn: List<Bool>) -> Stroke {
  require piece_of(start) < is_drawn.size, not is_drawn[piece_of(start)]
  claim is_drawn.size == old is_drawn.size and is_drawn[piece_of(start)]
  claim result.entries.size > 0 and follows_joins(result.entries, partners)
  claim marks_exactly(result.entries, old is_drawn, is_drawn)

  var entries: List<Size> = [start]
  is_drawn[piece_of(start)] = true
  loop {
    // A piece is marked as it's entered, so a closed loop stops when it gets back to its start.
    invariant marks_exactly(entries, old is_drawn, is_drawn)

    next = partners[opposite(entries[entries.size - 1])] else break
    if is_drawn[piece_of(next)] { break }
    is_drawn[piece_of(next)] = true
    entries.push(next)
  }

  Stroke { entries }
}

// Whether the pieces that were newly marked are those that were entered, once each.
spec fn marks_exactly(entries: [Size], before: [Bool], after: [Bool]) -> Bool {
  before.size == after.size and every piece in 0..before.size {
    (after[piece] or not before[piece])
      and entries.count(end => end / 2 == piece)
        == if after[piece] and not before[piece] { 1 } else { 0 }
  }
}

// Returns the strokes in no particular order. Starting at the loose ends keeps each one whole, and
// what's left after those is closed loops.
pub fn find(partners: [Size?]) -> List<Stroke> {
  var loose_ends = List<Size>()
  for end, partner in partners {
    if partner is none { loose_ends.push(end) }
  }

  follow(partners, loose_ends)
}

// Returns a piece's spans as the pen meets them, when it enters at this end.
pub fn spans_from(pieces: [Piece], end: Size) -> List<Span> {
  spans = pieces[piece_of(end)].spans
  if end % 2 == 0 { spans } else { geometry.reversed(spans) }
}

pub fn Stroke.spans(self, pieces: [Piece]) -> List<Span> {
  @entries.flat_map(end => spans_from(pieces, end))
}

pub fn Stroke.first_end(self) -> Size { @entries[0] }

pub fn Stroke.last_end(self) -> Size { opposite(@entries[@entries.size - 1]) }
