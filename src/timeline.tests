fn lengths(frames: u32, times: [Time]) -> List<Size> {
  share(frames, times).map(slot => slot.frames)
}

test "each move gets a frame, and a share of the rest" {
  expect share(13, [1, 7, 2])
    == [Slot { first: 0, frames: 2 }, Slot { first: 2, frames: 8 }, Slot { first: 10, frames: 3 }]
  expect lengths(3, [1, 1_000_000, 1]) == [1, 1, 1]
}

test "with too few frames, the long moves get them" {
  expect lengths(3, [1, 100, 1, 50, 1]) == [0, 1, 1, 0, 1]
  expect lengths(1, [5, 5, 5]) == [0, 0, 1]
}

test "each share is within a frame of its due" (frames: u32, others: List<u32>) {
  times: List<Time> = [7] + others.map(time => Int(time) + 1)
  least = if frames >= times.size { 1 } else { 0 }
  for at, length in lengths(frames, times) {
    // Both are multiplied by the total time, since a float's rounding could be what tips it.
    due = i128(frames - least * times.size) * times[at]
    given = i128(length - least) * times.sum()
    expect -times.sum() < given - due < times.sum()
  }
}

test "a share can be all but a whole frame over its due" {
  expect lengths(3_478_025_832, [7, 3_478_025_833]) == [7, 3_478_025_825]
}
