import ./plain
import ./ring { Lamps }

type SmallRing = Int where 1 <= it <= 8

test "it finds the predecessors that stepping every pattern does" (rule: u8, lamps: SmallRing) {
  ring = Ring { rule, lamps }
  ancestry = Ancestry.new(ring)
  var expected = List.filled(1 << lamps, List<Pattern>())
  for start in 0..1 << lamps { expected[plain.step(rule, lamps, start)].push(u32(start)) }

  for pattern, predecessors in expected {
    var found = List<Pattern>()
    each_predecessor(ring, u32(pattern), predecessor => found.push(predecessor))
    expect found.sorted() == predecessors and ancestry.count(u32(pattern)) == predecessors.size
  }

  patterns = List.filled_by(1 << lamps, pattern => u32(pattern))
  for at in 0..patterns.size by lanes {
    side_by_side = vector.load(patterns, at)
    expect ancestry.marks(side_by_side) == Marks {
      reached: vector.lanes_where(k => expected[side_by_side[k]].size > 0),
      junctions: vector.lanes_where(k => expected[side_by_side[k]].size > 1),
    }
  }
}

test "consecutive odd patterns are marked as any others are" (rule: u8, head: u8) {
  ancestry = Ancestry.new(Ring { rule, lamps: 14 })
  var patterns: Vector = [0; lanes]
  for k in 0..lanes { patterns[k] = 64 * u32(head) + u32(2 * k + 1) }
  expect ancestry.marks_from(patterns[0]) == ancestry.marks(patterns)
}

test "one pattern can have every pattern of the widest ring for a predecessor" {
  set_time_limit(120s)
  ancestry = Ancestry.new(Ring { rule: 0, lamps: 32 })
  expect ancestry.count(0) == 1 << 32 and ancestry.count(0x8000_0000) == 0
}
