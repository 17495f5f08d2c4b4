// The lemmas behind the claims in joins.stet.
part of joins

// Whether `join`'s claims hold for this one end.
spec fn is_settled(ends: [End?], partners: [Size?], a: Int) -> Bool {
  opaque
  0 <= a < ends.size
    and partners.size == ends.size
    and (if partners[a] is some(b) { can_join(ends, a, b) and partners[b] == a } else { true })
    and every b in 0..ends.size {
      if can_join(ends, a, b) {
        did_as_well(ends, partners, a, b) or did_as_well(ends, partners, b, a)
      }
    }
}

spec fn is_rising(members: [Size]) -> Bool {
  every later in 0..members.size, earlier in 0..later { members[earlier] < members[later] }
}

// Whether `here` has each end that isn't a dot's, in order, and `members` has their numbers.
spec fn is_listed(ends: [End?], members: [Size], here: [End]) -> Bool {
  is_rising(members)
    and here.size == members.size
    and (every at, member in members { member < ends.size and ends[member] == here[at] })
    and every a in 0..ends.size { ends[a] is none or members.has(a) }
}

// Whether the first members have the partners that `pairs` gives by their positions in `members`.
spec fn is_copied(done: [Size], members: [Size], pairs: [Size?], partners: [Size?]) -> Bool {
  every at, member in done {
    member < partners.size
      and at < pairs.size
      and if pairs[at] is some(other) {
        other < members.size and partners[member] == members[other]
      } else {
        partners[member] is none
      }
  }
}

proof fn all_settled(ends: [End?], partners: [Size?]) {
  require partners.size == ends.size, every a in 0..ends.size { is_settled(ends, partners, a) }
  claim is_pairing(ends, partners) and is_straightest_first(ends, partners)
}

proof fn member_is_settled(
  ends: [End?],
  members: [Size],
  here: [End],
  pairs: [Size?],
  partners: [Size?],
  at: Int,
) {
  require partners.size == ends.size, is_listed(ends, members, here), 0 <= at < members.size
  require crossing.is_pairing(here, pairs), crossing.is_straightest_first(here, pairs)
  require is_copied(members, members, pairs, partners)
  claim is_settled(ends, partners, members[at])

  prove every k in 0..members.size {
    if can_join(ends, members[at], members[k]) {
      did_as_well(ends, partners, members[at], members[k])
        or did_as_well(ends, partners, members[k], members[at])
    }
  }
}
