// The lemmas behind the claims in order.stet.
part of order

proof fn band_is_shorter(long: Int, short: Int, band: Int) {
  require 4 * short >= long > 0, 0 <= 100 * band <= 102 * long
  claim band * band < long * long + short * short
}

// An outline outranks its details, so the stroke of the highest rank has none.
proof fn one_is_ready(waiting: [Waiting]) {
  require waiting.size > 0, is_tallied(waiting)
  claim any one in waiting { one.outlines_left == 0 }

  spec top = waiting[highest_ranked(waiting)]
  prove every other in waiting {
    not is_outline_of(other.footprint.figure, top.footprint.figure)
  }
}

spec fn highest_ranked(waiting: [Waiting]) -> Int {
  require waiting.size > 0
  claim 0 <= result < waiting.size
  claim every other in waiting {
    other.footprint.figure.rank() <= waiting[result].footprint.figure.rank()
  }

  last = waiting.size - 1
  if last == 0 { return 0 }
  best = highest_ranked(waiting[..last])
  if waiting[best].footprint.figure.rank() < waiting[last].footprint.figure.rank() {
    last
  } else {
    best
  }
}

proof fn first_is_biggest(footprints: [Footprint], waiting: [Waiting], chosen: Int) {
  require is_line_up(footprints, waiting), 0 <= chosen < waiting.size
  require every other in waiting {
    if other.outlines_left == 0 {
      other.footprint.figure.box.longer_side() <= waiting[chosen].footprint.figure.box.longer_side()
    }
  }

  claim is_biggest_free(footprints, waiting[chosen].stroke)
}
