// The lemmas behind the claims in joins.stet.
part of joins

// Whether `join`'s claims hold for this one end.
spec fn is_settled(ends: [End?], partners: [Size?], a: Int) -> Bool {
  opaque
  0 <= a < ends.size
    and partners.size == ends.size
    and (if partners[a] is some(b) { can_join(ends, a, b) and partners[b] == a } else { true })
    and every b in 0..ends.size {
      if can_join(ends, a, b) {
        did_as_well(ends, partners, a, b) or did_as_well(ends, partners, b, a)
      }
    }
}

spec fn is_rising(members: [Size]) -> Bool {
  every later in 0..members.size, earlier in 0..later { members[earlier] < members[later] }
}

// Whether these are different ends, and include all the ends that they touch.
spec fn is_crossing(ends: [End?], members: [Size]) -> Bool {
  is_rising(members) and every member in members {
    member < ends.size and ends[member] is not none and every other in 0..ends.size {
      if can_join(ends, member, other) { members.has(other) }
    }
  }
}

// Whether the first members have the partners that `pairs` gives by their positions in the
// crossing.
spec fn is_copied(done: [Size], members: [Size], pairs: [Size?], partners: [Size?]) -> Bool {
  every at, member in done {
    member < partners.size
      and at < pairs.size
      and if pairs[at] is some(other) {
        other < members.size and partners[member] == members[other]
      } else {
        partners[member] is none
      }
  }
}

proof fn all_settled(ends: [End?], partners: [Size?]) {
  require partners.size == ends.size, every a in 0..ends.size { is_settled(ends, partners, a) }
  claim is_pairing(ends, partners) and is_straightest_first(ends, partners)
}

proof fn member_is_settled(
  ends: [End?],
  members: [Size],
  here: [End],
  pairs: [Size?],
  partners: [Size?],
  at: Int,
) {
  require partners.size == ends.size, is_crossing(ends, members), 0 <= at < members.size
  require here.size == members.size, every k, end in here { ends[members[k]] == end }
  require crossing.is_pairing(here, pairs), crossing.is_straightest_first(here, pairs)
  require is_copied(members, members, pairs, partners)
  claim is_settled(ends, partners, members[at])

  prove every k in 0..members.size {
    if can_join(ends, members[at], members[k]) {
      did_as_well(ends, partners, members[at], members[k])
        or did_as_well(ends, partners, members[k], members[at])
    }
  }
}

proof fn stays_settled(ends: [End?], members: [Size], before: [Size?], after: [Size?], a: Int) {
  require after.size == ends.size, is_settled(ends, before, a), before.size == ends.size
  require is_crossing(ends, members), not members.has(a)
  require every b in 0..ends.size { members.has(b) or after[b] == before[b] }
  claim is_settled(ends, after, a)

  prove every b in 0..ends.size {
    if can_join(ends, a, b) { not members.has(b) }
  }
}

spec fn is_linked(groups: graph.UnionFind, a: Int, b: Int) -> Bool {
  groups.smallest_in_set(a) == groups.smallest_in_set(b)
}

spec fn keeps_links(before: graph.UnionFind, after: graph.UnionFind) -> Bool {
  every a: Int, b: Int {
    if is_linked(before, a, b) { is_linked(after, a, b) }
  }
}

// Whether any two of the first `count` ends that touch are in one group.
spec fn links_all(ends: [End?], groups: graph.UnionFind, count: Int) -> Bool {
  every a in 0..count, b in 0..count {
    if can_join(ends, a, b) { is_linked(groups, a, b) }
  }
}

spec fn is_filed(cells: Cells, width: Int, spot: Spot, index: Int) -> Bool {
  width > 0 and cells.get((spot.x / width, spot.y / width)) is some(cell) and cell.has(index)
}

spec fn links_cell(
  ends: [End?],
  cells: Cells,
  x: Int,
  y: Int,
  index: Int,
  groups: graph.UnionFind,
) -> Bool {
  if cells.get((x, y)) is some(cell) {
    every other in cell {
      if can_join(ends, index, other) { is_linked(groups, index, other) }
    }
  } else {
    true
  }
}

proof fn is_in_next_cell(from: Int, to: Int, reach: Int, width: Int) {
  require from >= 0, to >= 0, width > 0, 0 <= reach <= width
  require (from - to) * (from - to) <= reach * reach
  claim from / width - 1 <= to / width <= from / width + 1

  prove from - width <= to <= from + width
}
