// Shares the running time out in whole frames.
import ./pace { Time }

// A run of frames. The first frame of the animation is number 0.
pub data Slot { first: Size, frames: Size }

pub fn Slot.end(self) -> Size { @first + @frames }

// Whether each slot starts just as the one before it ends, with the first at frame 0.
pub spec fn is_back_to_back(slots: [Slot]) -> Bool {
  every at in 0..slots.size {
    slots[at].first == if at == 0 { 0 } else { slots[at - 1].first + slots[at - 1].frames }
  }
}

// Gives each move one frame, if there are enough, and shares the rest by the time that each would
// take unhurried. Rounding the running total, and not each share, keeps errors from adding up.
pub fn share(frames: u32, times: [Time]) -> List<Slot> {
  require times.size > 0
  claim result.size == times.size and is_back_to_back(result)
  claim result.sum(slot => slot.frames) == frames

  // No move is skipped while there are frames to go round.
  claim if frames >= times.size {
    every slot in result { slot.frames >= 1 }
  }

  least = if frames >= times.size { 1 } else { 0 }
  spare = frames - least * times.size
  total = times.sum()
  var slots = List<Slot>(), elapsed = 0, first = 0
  for at, time in times {
    invariant slots.size == at and is_back_to_back(slots)
    invariant elapsed == times[..at].sum() and first == least * at + spare * elapsed / total
    invariant first == slots.sum(slot => slot.frames)
    invariant first == if at == 0 { 0 } else { slots[at - 1].first + slots[at - 1].frames }
    invariant every slot in slots { slot.frames >= least }

    elapsed += time
    end = least * (at + 1) + Int(i128(spare) * elapsed / total)
    slots.push(Slot { first, frames: end - first })
    first = end
  }

  slots
}
