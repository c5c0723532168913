import ./plain

type SmallRing = Int where 1 <= it <= 8

test "it finds the junctions and the unreachable patterns that stepping every pattern does" (
  rule: u8,
  lamps: SmallRing,
) {
  ancestry = Ancestry.new(Ring { rule, lamps })
  for pattern, expected in plain.predecessors(rule, lamps) {
    expect ancestry.is_junction(u32(pattern)) == (expected.size > 1)
    expect ancestry.is_unreachable(u32(pattern)) == expected.is_empty()
  }
}

test "a family is marked as counting its predecessors says" (any_rule: u8, head: u8) {
  rule = each(any_rule, 30, 106)
  ring = Ring { rule, lamps: 15 }
  ancestry = Ancestry.new(ring)
  family = ancestry.family(128 * u32(head))
  for place in [0, lanes] {
    counts = List.filled_by(
      lanes,
      k => predecessors.count(ring, 128 * u32(head) + u32(2 * (place + k) + 1)),
    )
    expect family.marks(place) == Marks {
      reached: vector.lanes_where(k => counts[k] > 0),
      junctions: vector.lanes_where(k => counts[k] > 1),
    }

    if family.is_unreachable() { expect counts.sum() == 0 }
    if family.is_one_to_one() { expect counts.all(count => count == 1) }
  }
}

// The shortcuts apply to few of the families that the test above draws, so this tries them all.
test "no rule's shortcut is wrong about a family" {
  set_time_limit(120s)
  lamps = each(2, 5, 8, 9)
  tail = lamps / 2
  for rule in 0..256 {
    ancestry = Ancestry.new(Ring { rule: u8(rule), lamps })
    expected = plain.predecessors(rule, lamps)
    for pattern in 1..1 << lamps by 2 {
      family = ancestry.family(u32(pattern >> tail << tail))
      if family.is_unreachable() { expect expected[pattern].size == 0 }
      if family.is_one_to_one() { expect expected[pattern].size == 1 }
    }
  }
}
