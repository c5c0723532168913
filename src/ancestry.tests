import ./plain

type SmallRing = Int where 1 <= it <= 8

test "it finds the junctions that stepping every pattern does" (rule: u8, lamps: SmallRing) {
  ancestry = Ancestry.new(Ring { rule, lamps })
  for pattern, expected in plain.predecessors(rule, lamps) {
    expect ancestry.is_junction(u32(pattern)) == (expected.size > 1)
  }
}

test "a family is marked as counting its predecessors says" (any_rule: u8, head: u8) {
  rule = each(any_rule, 30, 106)
  ring = Ring { rule, lamps: 15 }
  ancestry = Ancestry.new(ring)
  family = ancestry.family(128 * u32(head))
  for place in [0, lanes] {
    counts = List.filled_by(
      lanes,
      k => predecessors.count(ring, 128 * u32(head) + u32(2 * (place + k) + 1)),
    )
    expect family.marks(place) == Marks {
      reached: vector.lanes_where(k => counts[k] > 0),
      junctions: vector.lanes_where(k => counts[k] > 1),
    }

    if family.is_unreachable() { expect counts.sum() == 0 }
    if family.is_one_to_one() { expect counts.all(count => count == 1) }
  }
}
