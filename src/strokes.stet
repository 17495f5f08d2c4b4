// Follows the joins between pieces to make strokes. Ends are numbered as in ends.stet.
part proofs/strokes

import ./design { Piece }
import ./geometry { Point, Span }

// What's drawn without lifting the pen, given as the end at which the pen enters each piece.
pub data Stroke { entries: List<Size> }

pub fn piece_of(end: Size) -> Size { end / 2 }

pub fn opposite(end: Size) -> Size {
  claim result / 2 == end / 2 and result != end

  if end % 2 == 0 { end + 1 } else { end - 1 }
}

// Where the pen leaves a piece that it enters at this end.
spec fn exit_for(entry: Int) -> Int { entry / 2 * 2 + 1 - entry % 2 }

pub spec fn times_drawn(strokes: [Stroke], piece: Int) -> Int {
  strokes.sum(stroke => stroke.entries.count(end => end / 2 == piece))
}

// Whether each piece has two ends, and each join is between two ends that name each other.
pub spec fn is_two_way(partners: [Size?]) -> Bool {
  partners.size % 2 == 0 and every end in 0..partners.size {
    if partners[end] is some(other) {
      other < partners.size and other != end and partners[other] == end
    }
  }
}

// Whether the pen only passes from one piece to the next where they're joined.
spec fn follows_joins(entries: [Size], partners: [Size?]) -> Bool {
  (every entry in entries { entry < partners.size }) and every at in 1..entries.size {
    exit_for(entries[at - 1]) < partners.size and partners[exit_for(entries[at - 1])] == entries[at]
  }
}

// Whether the pen follows the joins, and doesn't lift until they run out, or lead back to its
// start.
pub spec fn Stroke.is_whole(self, partners: [Size?]) -> Bool {
  if @entries.size == 0 or not follows_joins(@entries, partners) { return false }
  (start, exit) = (@entries[0], exit_for(@entries[@entries.size - 1]))
  exit < partners.size
    and (partners[exit] == start or (partners[start] is none and partners[exit] is none))
}

// Returns the strokes in no particular order. Starting at the loose ends keeps each one whole, and
// what's left after those is closed loops.
pub fn find(partners: [Size?]) -> List<Stroke> {
  proved require is_two_way(partners)
  claim every piece in 0..partners.size / 2 { times_drawn(result, piece) == 1 }
  claim every stroke in result { stroke.is_whole(partners) }

  var strokes = List<Stroke>()
  var is_drawn = List.filled(partners.size / 2, false)
  for end, partner in partners {
    invariant every loose in 0..end {
      if partners[loose] is none { is_drawn[loose / 2] }
    }

    if partner is none and not is_drawn[piece_of(end)] {
      add_stroke(partners, end, edit strokes, edit is_drawn)
    }
  }

  for piece in 0..partners.size / 2 {
    // Every loose end has been drawn, so each stroke from here on is a loop.
    invariant every loose in 0..partners.size {
      if partners[loose] is none { is_drawn[loose / 2] }
    }

    invariant every earlier in 0..piece { is_drawn[earlier] }

    if not is_drawn[piece] { add_stroke(partners, 2 * piece, edit strokes, edit is_drawn) }
  }

  strokes
}

fn add_stroke(
  partners: [Size?],
  start: Size,
  edit strokes: List<Stroke>,
  edit is_drawn: List<Bool>,
) {
  proved require is_two_way(partners) and is_progress(partners, strokes, is_drawn)
  proved require start < partners.size and not is_drawn[start / 2]
  proved require partners[start] is none or every loose in 0..partners.size {
    if partners[loose] is none { is_drawn[loose / 2] }
  }

  claim is_progress(partners, strokes, is_drawn) and is_drawn[start / 2]
  claim every piece in 0..is_drawn.size {
    if (old is_drawn)[piece] { is_drawn[piece] }
  }

  strokes.push(follow(partners, start, edit is_drawn))
}

fn follow(partners: [Size?], start: Size, edit is_drawn: List<Bool>) -> Stroke {
  proved require is_two_way(partners) and stops_nowhere(partners, is_drawn, -1, -1)
  proved require start < partners.size and not is_drawn[start / 2]
  proved require partners[start] is none or every loose in 0..partners.size {
    if partners[loose] is none { is_drawn[loose / 2] }
  }

  claim result.is_whole(partners) and marks_exactly(result.entries, old is_drawn, is_drawn)
  claim stops_nowhere(partners, is_drawn, -1, -1) and is_drawn[start / 2]

  var entries: List<Size> = [start], exit = opposite(start)
  is_drawn[piece_of(start)] = true
  loop {
    // The marks keep any piece from being drawn twice.
    invariant marks_exactly(entries, old is_drawn, is_drawn)
    invariant entries.size > 0
      and entries[0] == start
      and exit == exit_for(entries[entries.size - 1])
    invariant exit < partners.size and exit != start and follows_joins(entries, partners)
    invariant is_drawn[start / 2] and is_drawn[exit / 2] and not (old is_drawn)[exit / 2]
    invariant stops_nowhere(partners, is_drawn, start, exit)

    // A piece is marked as it's entered, so a closed loop stops when it gets back to its start.
    next = partners[exit] else break
    if is_drawn[piece_of(next)] { break }
    is_drawn[piece_of(next)] = true
    entries.push(next)
    exit = opposite(next)
  }

  Stroke { entries }
}

// Whether both strokes draw the same pieces, as many times each.
pub spec fn Stroke.has_pieces_of(self, other: Stroke) -> Bool {
  every piece: Int {
    @entries.count(end => end / 2 == piece) == other.entries.count(end => end / 2 == piece)
  }
}

pub spec fn Stroke.is_reverse_of(self, other: Stroke) -> Bool {
  @entries.size == other.entries.size
    and every at, entry in @entries { entry == exit_for(other.entries[@entries.size - 1 - at]) }
}

// The same stroke, drawn from its other end.
pub fn Stroke.reversed(self) -> Stroke {
  claim result.has_pieces_of(self) and result.is_reverse_of(self)

  Stroke { entries: @entries.reversed().map(end => opposite(end)) }
}

// Returns the same for a stroke as for its reverse.
pub fn Stroke.in_standard_direction(self) -> Stroke {
  claim result.entries == lesser_way(@entries)

  backward = @reversed()
  prove backward.entries == other_way(@entries)
  if backward.entries < @entries { backward } else { self }
}

// The same loop, drawn from the piece at this position.
pub fn Stroke.rotated(self, at: Size) -> Stroke {
  require at < @entries.size
  claim result.has_pieces_of(self) and result.entries == @entries[at..] + @entries[..at]

  Stroke { entries: @entries[at..] + @entries[..at] }
}

pub fn Stroke.is_loop(self, partners: [Size?]) -> Bool { partners[@first_end()] is not none }

// Returns a piece's spans as the pen meets them, when it enters at this end.
pub fn spans_from(pieces: [Piece], end: Size) -> List<Span> {
  spans = pieces[piece_of(end)].spans
  if end % 2 == 0 { spans } else { geometry.reversed(spans) }
}

pub fn position(pieces: [Piece], end: Size) -> Point { spans_from(pieces, end)[0].start }

pub fn Stroke.spans(self, pieces: [Piece]) -> List<Span> {
  @entries.flat_map(end => spans_from(pieces, end))
}

pub fn Stroke.first_end(self) -> Size { @entries[0] }

pub fn Stroke.last_end(self) -> Size { opposite(@entries[@entries.size - 1]) }
