import ./plain

type MiddlingRing = Int where 1 <= it <= 12

test "it sorts the necklaces as counting predecessors does" (
  rule: u8,
  lamps: MiddlingRing,
  kind: Kind,
) {
  set_time_limit(120s)
  census = Census.new(Ring { rule, lamps })
  var counts = List.filled(1 << lamps, 0)
  for start in 0..1 << lamps { counts[plain.step(rule, lamps, start)] += 1 }

  expected = List.filled_by(1 << lamps, pattern => u32(pattern)).filter(pattern => {
    [kind.has_none, kind.has_one, kind.has_more][min(counts[pattern], 2)]
      and census.ring.smallest_rotation(pattern) == pattern
  })

  found = List.filled_by(census.names.part_count(), part => census.all_in(part, kind).sorted())
  expect found.flatten() == expected
  expect census.unreachable() == Unreachable {
    count: counts.count(it => it == 0),
    smallest: counts.find(0).map(it => u32(it)),
  }
}
