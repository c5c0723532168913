import ./plain

fn plain_name(lamps: Int, pattern: Int) -> Int {
  plain.rotations(lamps, pattern).min() else panic("a ring has a lamp")
}

fn is_symmetric(lamps: Int, pattern: Int) -> Bool {
  lamps == 1 or plain.rotations(lamps, pattern)[1..].has(pattern)
}

fn Names.all_in(self, part: Size) -> List<Int> {
  (copy @asymmetric_in(part, 0).items() + copy @symmetric_in(part)).map(name => Int(name)).sorted()
}

test "the parts hold the smallest rotations, in order" {
  set_time_limit(120s)
  lamps = each(1..=14)
  names = Names.new(Ring { rule: 0, lamps })
  expected = List.filled_by(1 << lamps, it => it).filter(it => plain_name(lamps, it) == it)
  expect List.filled_by(names.part_count(), part => names.all_in(part)).flatten() == expected
  expect names.symmetric.map(name => Int(name)) == expected.filter(it => is_symmetric(lamps, it))
}

test "a ring with the longest tails has as many necklaces as it should" {
  set_time_limit(120s)
  names = Names.new(Ring { rule: 0, lamps: 25 })
  count =
    names.symmetric.size + List.filled_by(names.part_count(), part => names.count_in(part)).sum()
  expect count == 1_342_184
  expect names.all_in(names.part_count() - 2).all(name => plain_name(25, name) == name)
}
