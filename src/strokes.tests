import random
import ./geometry { point }

fn entries_of(strokes: [Stroke]) -> List<List<Size>> { strokes.map(stroke => stroke.entries) }

test "a stroke runs from one loose end to the other, and a loop goes round once" {
  // Pieces 1, 0 and 2 make a chain, and pieces 3 and 4 a loop.
  partners: List<Size?> = [3, 5, none, 0, none, 1, 9, 8, 7, 6]
  expect entries_of(find(partners)) == [[2, 0, 5], [6, 8]]
  expect entries_of([find(partners)[1].reversed(), find(partners)[0].reversed()])
    == [[9, 7], [4, 1, 3]]
  expect find(partners)[1].rotated(1).entries == [8, 6]
}

test "a piece that's entered at its finish is drawn backward" {
  pieces = design.parse("line 0,0 1,0\nline 1,1 1,0")
  expect Stroke { entries: [0, 3] }.spans(pieces)
    == [Span.line(point(0, 0), point(1, 0)), Span.line(point(1, 0), point(1, 1))]
}

test "the pen never lifts at a join, unless it has come full circle" (seed: u64, count: u8) {
  var rng = random.new(seed)
  var ends: List<Size> = List.filled_by(2 * (count % 20), end => end)
  rng.shuffle(edit ends)
  var partners: List<Size?> = List.filled(ends.size, none)
  for pair in ends.chunks(2) {
    if rng.below(4) == 0 { continue }
    partners[pair[0]] = pair[1]
    partners[pair[1]] = pair[0]
  }

  for stroke in find(partners) {
    first = stroke.entries[0]
    last = opposite(stroke.entries[stroke.entries.size - 1])
    expect partners[last] == first or (partners[first] is none and partners[last] is none)
  }
}
