import ./plain

type MiddlingRing = Int where 1 <= it <= 12

test "it sorts the necklaces as counting predecessors does" (
  rule: u8,
  lamps: MiddlingRing,
  wanted: Selection,
) {
  set_time_limit(120s)
  census = Census.new(Ring { rule, lamps })
  var counts = List.filled(1 << lamps, 0)
  for start in 0..1 << lamps { counts[plain.step(rule, lamps, start)] += 1 }

  expected = List.filled_by(1 << lamps, pattern => u32(pattern)).filter(pattern => {
    [wanted.has_none, wanted.has_one, wanted.has_more][min(counts[pattern], 2)]
      and census.ring.smallest_rotation(pattern) == pattern
  })

  found = List.filled_by(
    census.names.part_count(),
    part => census.names_in(part, wanted).items().sorted(),
  )
  expect found.flatten() == expected
  counter = Counter.new(census.ring, census.names.tail)
  for part in 0..census.names.part_count() {
    (names, counted) = census.counted_in(part, counter)
    expect names.items()
      == census.names.asymmetric_in(part, 0).items().filter(name => counts[name] > 0)
    expect counted.items() == names.items().map(name => u32(counts[name]))
  }

  expect census.unreachable() == Unreachable {
    count: counts.count(it => it == 0),
    smallest: counts.find(0).map(it => u32(it)),
  }
}
