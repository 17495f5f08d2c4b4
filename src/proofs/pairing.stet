// The lemmas behind the claims in pairing.stet.
part of pairing

// The same order, as one number.
spec fn score(a: End, b: End) -> Int {
  opaque

  claim result >= 0

  (bend, curl, gap) = awkwardness(a, b)
  (bend * (1 << 17) + curl) * (1 << 77) + gap
}

// If `other` has a better pair than `one`, which has none better than `other`, the chain improves.
proof fn improves(lead: End, one: End, other: End, rival: End) {
  require awkwardness(other, rival) < awkwardness(other, one)
  require awkwardness(one, other) <= awkwardness(one, lead)
  claim score(other, rival) < score(one, lead)

  prove awkwardness(other, one) == awkwardness(one, other)
}
