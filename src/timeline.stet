// Shares the running time out in whole frames.
import ./pace { Time }

// A run of frames. The first frame of the animation is number 0.
pub data Slot { first: Size, frames: Size }

pub fn Slot.end(self) -> Size { @first + @frames }

// Whether each slot starts just as the one before it ends, with the first at frame 0.
pub spec fn is_back_to_back(slots: [Slot]) -> Bool {
  every at in 0..slots.size {
    slots[at].first == if at == 0 { 0 } else { slots[at - 1].first + slots[at - 1].frames }
  }
}

// Whether each move is less than a frame from its due. That's one frame if there are enough to go
// round, and a share of the rest that's in proportion to its time.
pub spec fn is_in_proportion(slots: [Slot], frames: Int, times: [Int]) -> Bool {
  least = if frames >= times.size { 1 } else { 0 }
  spare = frames - least * times.size
  slots.size == times.size and every at, slot in slots {
    ((slot.frames - least) * times.sum() - spare * times[at]).abs() < times.sum()
  }
}

// Gives each move one frame, if there are enough, and shares the rest by the time that each would
// take unhurried. Rounding the running total, and not each share, keeps errors from adding up.
pub fn share(frames: u32, times: [Time]) -> List<Slot> {
  require times.size > 0
  claim result.size == times.size and is_back_to_back(result)
  claim result.sum(slot => slot.frames) == frames
  claim is_in_proportion(result, frames, times)

  // However few frames there are, the last one shows the finished drawing.
  claim if frames > 0 { result[result.size - 1].frames >= 1 }

  // Rounding never gives a move more than one frame over a move that takes as long, or longer.
  claim every short in 0..times.size, long in 0..times.size {
    if times[short] <= times[long] { result[short].frames <= result[long].frames + 1 }
  }

  // No move is skipped while there are frames to go round.
  claim if frames >= times.size {
    every slot in result { slot.frames >= 1 }
  }

  least = if frames >= times.size { 1 } else { 0 }
  spare = frames - least * times.size
  total = times.sum()
  var slots = List<Slot>(), elapsed = 0, first = 0
  for at, time in times {
    invariant slots.size == at and is_back_to_back(slots)
    invariant elapsed == times[..at].sum() and first == least * at + spare * elapsed / total
    invariant first == slots.sum(slot => slot.frames)
    invariant first == if at == 0 { 0 } else { slots[at - 1].first + slots[at - 1].frames }
    invariant every slot in slots { slot.frames >= least }
    invariant every done, slot in slots {
      ((slot.frames - least) * total - spare * times[done]).abs() < total
    }

    invariant if at == times.size and frames > 0 { slots[at - 1].frames >= 1 }

    elapsed += time
    end = least * (at + 1) + Int(i128(spare) * elapsed / total)
    slots.push(Slot { first, frames: end - first })
    first = end
  }

  prove every short in 0..times.size, long in 0..times.size {
    if times[short] <= times[long] { slots[short].frames <= slots[long].frames + 1 }
  } by {
    keeps_order(
      spare,
      total,
      times[short],
      times[long],
      slots[short].frames - least,
      slots[long].frames - least,
    )
  }

  slots
}

// Whether every lift between two strokes takes this many frames.
pub spec fn has_pauses_of(slots: [Slot], pause: Int) -> Bool {
  every at in 1..slots.size - 1 {
    if at % 2 == 0 { slots[at].frames == pause }
  }
}

// The moves that aren't between two strokes: the arrival, each stroke and the exit.
pub spec fn other_moves<T: Exact>(moves: [T]) -> [T] {
  if moves.size == 0 { return [] }
  range_list(0, moves.size / 2 + 2).map(at => moves[min(max(2 * at - 1, 0), moves.size - 1)])
}

// `times` has a lift, and then a stroke and a lift for each stroke. Each lift between two strokes
// is a pause of `asked` frames, if they fit. The arrival, the strokes and the exit share the rest.
pub fn share_with_pauses(frames: u32, times: [Time], asked: Size) -> List<Slot> {
  require times.size >= 5 and times.size % 2 == 1
  claim result.size == times.size and is_back_to_back(result)
  claim result.sum(slot => slot.frames) == frames
  claim if frames > 0 { result[result.size - 1].frames >= 1 }

  spec given = pause_within(frames, times.size / 2, asked)
  spec rest = frames - (times.size / 2 - 1) * given
  claim has_pauses_of(result, given)
  claim is_in_proportion(other_moves(result), rest, other_moves(times))
  claim if given >= 1 and rest >= times.size / 2 + 2 {
    every slot in result { slot.frames >= 1 }
  }

  strokes = times.size / 2
  pause = pause_within(frames, strokes, asked)
  shares = share(u32(frames - (strokes - 1) * pause), without_pauses(times))
  var slots = List<Slot>(), paused = 0
  for at, slot in shares {
    invariant slots.size == at + pauses_among(at, strokes) and is_back_to_back(slots)
    invariant paused == pauses_among(at, strokes) * pause
    invariant slots.sum(one => one.frames) == shares[..at].sum(one => one.frames) + paused
    invariant if at > 0 { slots[slots.size - 1].first == shares[at - 1].first + paused }

    invariant every move, one in slots {
      one.frames
        == if move % 2 == 0 and 0 < move < 2 * strokes {
          pause
        } else {
          shares[if move == 0 { 0 } else { move / 2 + 1 }].frames
        }
    }

    if 2 <= at <= strokes {
      slots.push(Slot { first: slot.first + paused, frames: pause })
      paused += pause
    }

    slots.push(Slot { first: slot.first + paused, frames: slot.frames })
  }

  slots
}

// How many pauses there are among the first `count` of the other moves.
spec fn pauses_among(count: Int, strokes: Int) -> Int { max(min(count - 1, strokes) - 1, 0) }

// Pauses fit if they leave the last frame for the exit. Otherwise the running time wins, and they
// get what's left once the arrival, each stroke and the exit have a frame.
fn pause_within(frames: u32, strokes: Size, asked: Size) -> Size {
  require strokes >= 2
  claim result <= asked and (strokes - 1) * result <= max(frames - 1, 0)

  if i128(strokes - 1) * asked < frames { return asked }
  max(frames - (strokes + 2), 0) / (strokes - 1)
}

// The times of the arrival, each stroke and the exit.
fn without_pauses(times: [Time]) -> List<Time> {
  claim result == other_moves(times)

  [times[0]] + List.filled_by(times.size / 2, at => times[2 * at + 1]) + [times[times.size - 1]]
}

// Two shares that are each less than a frame from their due can't be two frames out of order.
proof fn keeps_order(spare: Int, total: Int, short: Int, long: Int, fewer: Int, more: Int) {
  require spare >= 0, short <= long
  require (fewer * total - spare * short).abs() < total, (more * total - spare * long).abs() < total
  claim fewer <= more + 1
}
