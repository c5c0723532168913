import ./plain

type SmallRing = Int where 1 <= it <= 8

test "it marks the patterns that stepping every pattern does" (rule: u8, lamps: SmallRing) {
  ancestry = Ancestry.new(Ring { rule, lamps })
  expected = plain.predecessors(rule, lamps)
  for first in 0..1 << lamps by lanes {
    var patterns: Vector = [0; lanes]
    for k in 0..lanes { patterns[k] = u32((first + k) % (1 << lamps)) }
    expect ancestry.marks(patterns) == Marks {
      reached: vector.lanes_where(k => expected[patterns[k]].size > 0),
      junctions: vector.lanes_where(k => expected[patterns[k]].size > 1),
    }
  }
}

test "a family is marked as any other patterns are" (rule: u8, head: u8) {
  ancestry = Ancestry.new(Ring { rule, lamps: 15 })
  family = ancestry.family(128 * u32(head))
  for place in [0, lanes] {
    var patterns: Vector = [0; lanes]
    for k in 0..lanes { patterns[k] = 128 * u32(head) + u32(2 * (place + k) + 1) }
    expect family.marks(place) == ancestry.marks(patterns)
    if family.is_unreachable() { expect family.marks(place).reached == 0 }
  }
}
