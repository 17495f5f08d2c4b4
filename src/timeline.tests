fn lengths(frames: u32, times: [Time]) -> List<Size> {
  share(frames, times).map(slot => slot.frames)
}

test "each move gets a frame, and a share of the rest" {
  expect share(13, [1, 7, 2])
    == [Slot { first: 0, frames: 2 }, Slot { first: 2, frames: 8 }, Slot { first: 10, frames: 3 }]
  expect lengths(3, [1, 1_000_000, 1]) == [1, 1, 1]
}

test "with too few frames, the long moves get them" {
  expect lengths(3, [1, 100, 1, 50, 1]) == [0, 1, 1, 0, 1]
  expect lengths(1, [5, 5, 5]) == [0, 0, 1]
}

test "each share is within a frame of its due" (frames: u32, others: List<u32>) {
  times: List<Time> = [7] + others.map(time => Int(time) + 1)
  least = if frames >= times.size { 1 } else { 0 }
  for at, length in lengths(frames, times) {
    // Both are multiplied by the total time, since a float's rounding could be what tips it.
    due = i128(frames - least * times.size) * times[at]
    given = i128(length - least) * times.sum()
    expect -times.sum() < given - due < times.sum()
  }
}

test "a share can be all but a whole frame over its due" {
  expect lengths(3_478_025_832, [7, 3_478_025_833]) == [7, 3_478_025_825]
}

// Three strokes, with a short lift and a long one between them.
fn three_strokes() -> Times { Times { lifts: [1, 1, 900, 2], strokes: [4, 2, 1] } }

fn paused_lengths(frames: u32, asked: Size) -> List<Size> {
  share_with_pauses(frames, three_strokes(), asked).map(slot => slot.frames)
}

test "each pause is as long as was asked, and the other moves share the rest" {
  times = Times { lifts: [1, 5, 1], strokes: [9, 2] }
  expect share_with_pauses(34, times, 30).map(slot => (slot.first, slot.frames))
    == [(0, 1), (1, 1), (2, 30), (32, 1), (33, 1)]
  expect paused_lengths(119, 7) == [11, 41, 7, 21, 7, 11, 21]
}

test "pauses keep their length while they leave a frame for the exit" {
  expect paused_lengths(25, 10) == [1, 1, 10, 1, 10, 1, 1]
  expect paused_lengths(24, 10) == [0, 2, 10, 0, 10, 1, 1]
  expect paused_lengths(21, 10) == [0, 0, 10, 0, 10, 0, 1]
}

test "pauses that don't fit are shortened alike, to leave a frame for each other move" {
  asked = each(10, 11, 1 << 56)
  expect paused_lengths(20, asked) == [1, 1, 7, 1, 7, 1, 2]
  expect paused_lengths(7, asked) == [1, 1, 1, 1, 1, 1, 1]
  expect paused_lengths(6, asked) == [1, 1, 0, 1, 0, 1, 2]
  expect paused_lengths(1, asked) == [0, 0, 0, 0, 0, 0, 1]
}

test "a timeline is hurried just if it has fewer frames than it says that it needs" {
  (frames, lift) = (each(1..30), each(none, 1, 2, 10))
  made = Timeline(u32(frames), three_strokes(), lift)
  pause = made.lift_before(1).frames
  expect made.shortened_pause == if pause < (lift else 0) { pause } else { none }
  expect (made.has_instant_move() or made.shortened_pause is not none)
    == (frames < made.frames_needed)
}
