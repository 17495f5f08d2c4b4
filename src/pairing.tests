import random

fn heading_in(degrees: Int, curl: i16 = 0, x: Coordinate = 0) -> End {
  End { spot: Spot { x, y: 0 }, reach: 10, heading: degrees * 100, curl }
}

fn pair_headings(degrees: [Int]) -> List<Size?> {
  pair_ends(degrees.map(angle => heading_in(angle)))
}

test "strokes go straight through an X, and the stem of a T stops" {
  expect pair_headings([45, 135, 225, 315]) == [2, 3, 0, 1]
  expect pair_headings([90, 0, 180]) == [none, 2, 1]
}

test "the straightest pair goes first, even if it leaves a sharp one" {
  expect pair_headings([10, 0, 180, 170]) == [3, 2, 1, 0]
  expect pair_headings([350, 179, 0, 20]) == [3, 2, 1, 0]
}

test "a corner is joined however sharp it is, but not across too wide a gap" {
  expect pair_headings([30, 30]) == [1, 0]
  expect pair_ends([heading_in(0), heading_in(180, x: 10)]) == [1, 0]
  expect pair_ends([heading_in(0), heading_in(180, x: 11)]) == [none, none]
}

test "where a circle touches a line, each keeps its own course" {
  ends = [heading_in(0), heading_in(180, curl: -50), heading_in(180), heading_in(0, curl: 50)]
  expect pair_ends(ends) == [2, 3, 0, 1]
}

// The spec's words: join the straightest pair of unused ends, and repeat. It returns none if two
// pairs tie, since the spec leaves that open.
fn pair_slowly(rays: [(Heading, u8)]) -> List<Size?>? {
  var partners: List<Size?> = List.filled(rays.size, none)
  loop {
    var pairs = List<(Int, Size, Size)>()
    for a, (heading_a, x_a) in rays {
      for b, (heading_b, x_b) in rays[..a] {
        if partners[a] is not none or partners[b] is not none { continue }
        if (Int(x_a) - Int(x_b)).abs() > 100 { continue }
        apart = (heading_a - heading_b).floor_mod(36_000)
        pairs.push((-min(apart, 36_000 - apart), a, b))
      }
    }

    pairs.sort()
    (widest, a, b) = pairs.first() else return partners
    if pairs.size > 1 and pairs[1].0 == widest { return none }
    partners[a] = b
    partners[b] = a
  }
}

test "agrees with joining the straightest pair over and over" (seed: u64, count: u8) {
  var rng = random.new(seed)
  rays: List<(Heading, u8)> =
    List.filled_by(count % 16, _ => (rng.below(36_000), u8(rng.below(256))))
  ends = rays.map(((heading, x)) => End { spot: Spot { x, y: 0 }, reach: 100, heading })
  if pair_slowly(rays) is some(expected) { expect pair_ends(ends) == expected }
}

// Of the free ends that touch this one, the best. In a tie, that's the first.
fn best_of_all(ends: [End], partners: [Size?], end: Size) -> Size? {
  List
    .filled_by(ends.size, other => other)
    .filter(other => other != end and partners[other] is none and touches(ends[end], ends[other]))
    .min_by(other => awkwardness(ends[end], ends[other]))
}

// Starting from each end in turn, this follows ever better pairs, and joins the last.
fn pair_by_searching_all(ends: [End]) -> List<Size?> {
  var partners: List<Size?> = List.filled(ends.size, none), chain = List<Size>()
  for first in 0..ends.size {
    while partners[first] is none {
      one = chain.pop() else first
      if partners[one] is not none { continue }
      other = best_of_all(ends, partners, one) else {
        if one == first { break } else { continue }
      }

      rival = best_of_all(ends, partners, other) else one
      if awkwardness(ends[other], ends[rival]) < awkwardness(ends[other], ends[one]) {
        chain.extend([one, other])
      } else {
        partners[one] = other
        partners[other] = one
      }
    }
  }

  partners
}

test "in a crowd full of ties, the joins are those of a search through all the ends" (
  seed: u64,
  count: u8,
  room: u8,
) {
  var rng = random.new(seed)
  ends = List.filled_by(2 * Int(count), _ => End {
    spot: Spot { x: rng.below(1 + Int(room) / 4), y: rng.below(40) },
    reach: rng.below(8),
    heading: rng.below(4) * 9000,
  })

  expect pair_ends(ends) == pair_by_searching_all(ends)
}
