// Decides which of the ends on a page are joined to each other. It works in whole numbers, so that
// ties are exact.
part proofs/pairing

import ./nearby { Index }
import ./spots { Coordinate, Spot, squared_distance }

pub const half_turn = 18_000  // Angles are in hundredths of a degree.
pub const full_turn = 2 * half_turn
pub type Heading = Int where 0 <= it < full_turn

pub data End {
  spot: Spot,
  reach: Coordinate,     // how far away another end can be, and still touch this one
  heading: Heading,      // the direction in which the piece leaves this end
  curl: i16 = 0,         // how tightly it curves there, clockwise
  is_dot: Bool = false,  // a dot has no direction to continue in
}

pub fn touches(a: End, b: End) -> Bool {
  // Ends touch if they're within the shorter of their two reaches, in any direction. A dot's
  // ends touch nothing.
  spec reach = min(a.reach, b.reach)
  spec across = (a.spot.x - b.spot.x).abs()
  spec down = (a.spot.y - b.spot.y).abs()
  spec is_within_reach = across * across + down * down <= reach * reach
  claim result == (is_within_reach and not a.is_dot and not b.is_dot)

  if a.is_dot or b.is_dot { return false }
  squared = squared_distance(a.spot, b.spot)
  squared <= i128(a.reach) * a.reach and squared <= i128(b.reach) * b.reach
}

// How far the pen turns if it arrives along one piece and leaves along the other.
pub fn turn(a: End, b: End) -> Int {
  claim 0 <= result <= half_turn
  spec straight_on = a.heading + half_turn
  claim (straight_on + result) % full_turn == b.heading
    or (straight_on - result) % full_turn == b.heading

  ((a.heading - b.heading).abs() - half_turn).abs()
}

// The lowest is joined first. Of two pairs that are equally straight, as where circles touch, the
// better one keeps its curve, or else has the smaller gap.
fn awkwardness(a: End, b: End) -> (Int, Int, i128) {
  (turn(a, b), (Int(a.curl) + Int(b.curl)).abs(), squared_distance(a.spot, b.spot))
}

pub spec fn can_join(ends: [End], a: Int, b: Int) -> Bool {
  0 <= a < ends.size and 0 <= b < ends.size and a != b and touches(ends[a], ends[b])
}

// Whether joins go both ways, and only between ends that touch.
pub spec fn is_pairing(ends: [End], partners: [Size?]) -> Bool {
  partners.size == ends.size and every a in 0..ends.size {
    if partners[a] is some(b) { can_join(ends, a, b) and partners[b] == a }
  }
}

// Whether `a` was given a partner at least as straight as `b` would have been.
spec fn did_as_well(ends: [End], partners: [Size?], a: Int, b: Int) -> Bool {
  0 <= a < ends.size
    and a < partners.size
    and 0 <= b < ends.size
    and partners[a] is some(partner)
    and partner < ends.size
    and turn(ends[a], ends[partner]) <= turn(ends[a], ends[b])
}

// Whether a pair is only passed over if one of its ends was used for one that's at least as
// straight.
pub spec fn is_straightest_first(ends: [End], partners: [Size?]) -> Bool {
  every a in 0..ends.size, b in 0..ends.size {
    if can_join(ends, a, b) {
      did_as_well(ends, partners, a, b) or did_as_well(ends, partners, b, a)
    }
  }
}

// Returns each end's partner, or none if a stroke stops there.
//
// Sorting every pair would take memory for n² of them at the center of a sunburst. So this follows
// a chain of ever better pairs until it finds one that neither end can improve on, which is a pair
// that the sort would have joined too.
pub fn pair_ends(ends: [End]) -> List<Size?> {
  claim never panics
  claim terminates
  claim is_pairing(ends, result)
  claim is_straightest_first(ends, result)

  // A dot joins nothing.
  claim every at, end in ends {
    if end.is_dot { result[at] is none }
  }

  // The pen never has to lift between two loose ends that touch.
  claim every a in 0..ends.size, b in 0..ends.size {
    if result[a] is none and result[b] is none { not can_join(ends, a, b) }
  }

  index = Index(ends.map(end => end.spot))
  var partners: List<Size?> = List.filled(ends.size, none)
  var chain = List<Size>()
  for first in 0..ends.size {
    // The rule already holds for every end that has had its turn, or has been joined.
    invariant every a in 0..ends.size, b in 0..ends.size {
      if can_join(ends, a, b) and (a < first or partners[a] is not none) {
        did_as_well(ends, partners, a, b) or did_as_well(ends, partners, b, a)
      }
    }

    // Between two joins, the chain first drops the ends that are of no more use. Then it only
    // grows, from `depth`, and its last end's best pair gets better each time.
    spec var is_growing = false
    spec var depth = 0
    spec var lead = 0
    while partners[first] is none {
      invariant is_pairing(ends, partners)
        and depth >= 0
        and every link in chain { link < ends.size }
      invariant if is_growing {
        chain.size > 0
          and can_join(ends, chain[chain.size - 1], lead)
          and partners[lead] is none
          and partners[chain[chain.size - 1]] is none
      }

      decreases (
        partners.count(partner => partner is none),
        if is_growing { depth } else { chain.size + 1 },
        if is_growing { score(ends[chain[chain.size - 1]], ends[lead]) } else { 0 },
      )
      invariant every a in 0..ends.size, b in 0..ends.size {
        if can_join(ends, a, b) and (a < first or partners[a] is not none) {
          did_as_well(ends, partners, a, b) or did_as_well(ends, partners, b, a)
        }
      }

      one = chain.pop() else first
      if partners[one] is not none { continue }
      other = best_free_partner(ends, index, partners, one) else {
        if one == first { break }
        continue
      }

      rival =
        best_free_partner(ends, index, partners, other) else panic("`one` is free and touches it")
      if awkwardness(ends[other], ends[rival]) < awkwardness(ends[other], ends[one]) {
        prove if is_growing {
          score(ends[other], ends[rival]) < score(ends[one], ends[lead])
        } by {
          improves(ends[lead], ends[one], ends[other], ends[rival])
        }

        spec depth = if is_growing { depth } else { chain.size }
        spec is_growing = true
        spec lead = rival
        chain.push(one)
        chain.push(other)
      } else {
        spec is_growing = false
        partners[one] = other
        partners[other] = one
      }
    }
  }

  partners
}

// Of two that are equally good, this returns the first.
fn best_free_partner(ends: [End], index: Index, partners: [Size?], end: Size) -> Size? {
  require partners.size == ends.size, end < ends.size
  proved require index.spots.size == ends.size
    and every at, one in ends { index.spots[at] == one.spot }
  claim if result is some(best) { can_join(ends, end, best) and partners[best] is none }
  claim every other in 0..ends.size {
    if partners[other] is none and can_join(ends, end, other) {
      result is some(best)
        and awkwardness(ends[end], ends[best]) <= awkwardness(ends[end], ends[other])
    }
  }

  if ends[end].is_dot { return none }  // This saves a search through all the other dots.
  candidates = index.near(ends[end].spot, ends[end].reach)
  prove every other in 0..ends.size {
    if can_join(ends, end, other) { candidates.has(other) }
  }

  var best: Size? = none
  for at, candidate in candidates {
    // The best so far is free, touches this end, and is as good as any that has been looked at.
    invariant if best is some(found) { can_join(ends, end, found) and partners[found] is none }
    invariant every other in candidates[..at] {
      if partners[other] is none and can_join(ends, end, other) {
        best is some(found)
          and awkwardness(ends[end], ends[found]) <= awkwardness(ends[end], ends[other])
      }
    }

    if candidate == end or partners[candidate] is not none { continue }
    if not touches(ends[end], ends[candidate]) { continue }
    if best is some(found)
        and (awkwardness(ends[end], ends[found]), found)
          <= (awkwardness(ends[end], ends[candidate]), candidate) {
      continue
    }

    best = candidate
  }

  best
}
