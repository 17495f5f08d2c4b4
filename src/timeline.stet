// Shares the running time out in whole frames.
//
// The pen's moves are a lift, and then a stroke and a lift for each stroke. The first lift is its
// arrival, the last is its exit, and the others are the pauses.
import ./pace { Time }

// A run of frames. The first frame of the animation is number 0.
pub data Slot { first: Size, frames: Size }

pub fn Slot.end(self) -> Size { @first + @frames }

// How long each move would take unhurried.
pub data Times { lifts: List<Time>, strokes: List<Time> } where lifts.size == strokes.size + 1

// The claims put the moves in order for themselves.
pub spec fn Times.by_move(self) -> [Int] {
  range_list(0, 2 * @strokes.size + 1).map(move => {
    if move % 2 == 0 { @lifts[move / 2] } else { @strokes[move / 2] }
  })
}

fn Times.in_order(self) -> List<Time> {
  claim result == @by_move()

  var moves: List<Time> = [@lifts[0]]
  for at, time in @strokes {
    moves.push(time)
    moves.push(@lifts[at + 1])
  }

  moves
}

// The times of the arrival, each stroke and the exit.
fn Times.without_pauses(self) -> List<Time> {
  claim result == other_moves(@by_move())

  [@lifts[0]] + @strokes + [@lifts[@strokes.size]]
}

// How many moves aren't pauses.
fn other_move_count(strokes: Size) -> Int { strokes + 2 }

pub data Timeline {
  slots: List<Slot>,              // one for each move, in order
  frames_needed: i128,            // for no pause to be shortened, and no move to be instant
  shortened_pause: Size? = none,  // its frames, if that's fewer than were asked for
}

// `lift` is how many frames each pause should take. Without it, they're shared as other moves are.
pub fn Timeline.new(frames: u32, times: Times, lift: Size?) -> Timeline {
  strokes = times.strokes.size
  if lift is some(asked) and strokes >= 2 {
    pause = pause_within(frames, strokes, asked)
    return Timeline {
      slots: share_with_pauses(frames, times, asked),
      frames_needed: i128(strokes - 1) * asked + other_move_count(strokes),
      shortened_pause: if pause < asked { pause } else { none },
    }
  }

  moves = times.in_order()
  Timeline { slots: share(frames, moves), frames_needed: moves.size }
}

pub fn Timeline.lift_before(self, stroke: Size) -> Slot { @slots[2 * stroke] }

pub fn Timeline.slot_of(self, stroke: Size) -> Slot { @slots[2 * stroke + 1] }

pub fn Timeline.last_lift(self) -> Slot { @slots[@slots.size - 1] }

pub fn Timeline.has_instant_move(self) -> Bool { @slots.any(slot => slot.frames == 0) }

// Whether each slot starts just as the one before it ends, with the first at frame 0.
pub spec fn is_back_to_back(slots: [Slot]) -> Bool {
  every at in 0..slots.size {
    slots[at].first == if at == 0 { 0 } else { slots[at - 1].first + slots[at - 1].frames }
  }
}

// Whether each move is less than a frame from its due. That's one frame if there are enough to go
// round, and a share of the rest that's in proportion to its time.
pub spec fn is_in_proportion(slots: [Slot], frames: Int, times: [Int]) -> Bool {
  least = if frames >= times.size { 1 } else { 0 }
  spare = frames - least * times.size
  slots.size == times.size and every at, slot in slots {
    ((slot.frames - least) * times.sum() - spare * times[at]).abs() < times.sum()
  }
}

// Gives each move one frame, if there are enough, and shares the rest by the time that each would
// take unhurried. Rounding the running total, and not each share, keeps errors from adding up.
fn share(frames: u32, times: [Time]) -> List<Slot> {
  require times.size > 0
  claim result.size == times.size and is_back_to_back(result)
  claim result.sum(slot => slot.frames) == frames
  claim is_in_proportion(result, frames, times)

  // However few frames there are, the last one shows the finished drawing.
  claim if frames > 0 { result[result.size - 1].frames >= 1 }

  // Rounding never gives a move more than one frame over a move that takes as long, or longer.
  claim every short in 0..times.size, long in 0..times.size {
    if times[short] <= times[long] { result[short].frames <= result[long].frames + 1 }
  }

  // No move is skipped while there are frames to go round.
  claim if frames >= times.size {
    every slot in result { slot.frames >= 1 }
  }

  least = if frames >= times.size { 1 } else { 0 }
  spare = frames - least * times.size
  total = times.sum()
  var slots = List<Slot>(), elapsed = 0, first = 0
  for at, time in times {
    invariant slots.size == at and is_back_to_back(slots)
    invariant elapsed == times[..at].sum() and first == least * at + spare * elapsed / total
    invariant first == slots.sum(slot => slot.frames)
    invariant first == if at == 0 { 0 } else { slots[at - 1].first + slots[at - 1].frames }
    invariant every slot in slots { slot.frames >= least }
    invariant every done, slot in slots {
      ((slot.frames - least) * total - spare * times[done]).abs() < total
    }

    invariant if at == times.size and frames > 0 { slots[at - 1].frames >= 1 }

    elapsed += time
    end = least * (at + 1) + Int(i128(spare) * elapsed / total)
    slots.push(Slot { first, frames: end - first })
    first = end
  }

  prove every short in 0..times.size, long in 0..times.size {
    if times[short] <= times[long] { slots[short].frames <= slots[long].frames + 1 }
  } by {
    keeps_order(
      spare,
      total,
      times[short],
      times[long],
      slots[short].frames - least,
      slots[long].frames - least,
    )
  }

  slots
}

// Whether every lift between two strokes takes this many frames.
pub spec fn has_pauses_of(slots: [Slot], pause: Int) -> Bool {
  every at in 1..slots.size - 1 {
    if at % 2 == 0 { slots[at].frames == pause }
  }
}

// The moves that aren't between two strokes: the arrival, each stroke and the exit.
pub spec fn other_moves<T: Exact>(moves: [T]) -> [T] {
  if moves.size == 0 { return [] }
  range_list(0, moves.size / 2 + 2).map(at => moves[min(max(2 * at - 1, 0), moves.size - 1)])
}

// Each pause takes `asked` frames, if they fit. The other moves share the rest.
fn share_with_pauses(frames: u32, times: Times, asked: Size) -> List<Slot> {
  require times.strokes.size >= 2
  claim result.size == 2 * times.strokes.size + 1 and is_back_to_back(result)
  claim result.sum(slot => slot.frames) == frames
  claim if frames > 0 { result[result.size - 1].frames >= 1 }

  spec given = pause_within(frames, times.strokes.size, asked)
  spec rest = frames - (times.strokes.size - 1) * given
  claim has_pauses_of(result, given)
  claim is_in_proportion(other_moves(result), rest, other_moves(times.by_move()))
  claim if given >= 1 and rest >= times.strokes.size + 2 {
    every slot in result { slot.frames >= 1 }
  }

  strokes = times.strokes.size
  pause = pause_within(frames, strokes, asked)
  shares = share(u32(frames - (strokes - 1) * pause), times.without_pauses())
  var slots = List<Slot>(), paused = 0
  for at, slot in shares {
    invariant slots.size == at + pauses_among(at, strokes) and is_back_to_back(slots)
    invariant paused == pauses_among(at, strokes) * pause
    invariant slots.sum(one => one.frames) == shares[..at].sum(one => one.frames) + paused
    invariant if at > 0 { slots[slots.size - 1].first == shares[at - 1].first + paused }

    invariant every move, one in slots {
      one.frames
        == if move % 2 == 0 and 0 < move < 2 * strokes {
          pause
        } else {
          shares[if move == 0 { 0 } else { move / 2 + 1 }].frames
        }
    }

    if 2 <= at <= strokes {
      slots.push(Slot { first: slot.first + paused, frames: pause })
      paused += pause
    }

    slots.push(Slot { first: slot.first + paused, frames: slot.frames })
  }

  slots
}

// How many pauses there are among the first `count` of the other moves.
spec fn pauses_among(count: Int, strokes: Int) -> Int { max(min(count - 1, strokes) - 1, 0) }

// Pauses fit if they leave the last frame for the exit. Otherwise the running time wins, and they
// get what's left once the arrival, each stroke and the exit have a frame.
fn pause_within(frames: u32, strokes: Size, asked: Size) -> Size {
  require strokes >= 2
  claim result <= asked and (strokes - 1) * result <= max(frames - 1, 0)

  if i128(strokes - 1) * asked < frames { return asked }
  max(frames - other_move_count(strokes), 0) / (strokes - 1)
}

// Two shares that are each less than a frame from their due can't be two frames out of order.
proof fn keeps_order(spare: Int, total: Int, short: Int, long: Int, fewer: Int, more: Int) {
  require spare >= 0, short <= long
  require (fewer * total - spare * short).abs() < total, (more * total - spare * long).abs() < total
  claim fewer <= more + 1
}
