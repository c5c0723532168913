import ./plain

fn plain_name(lamps: Int, pattern: Int) -> Int {
  plain.rotations(lamps, pattern).min() else panic("a ring has a lamp")
}

test "the necklaces are the smallest rotations, in order, and hold every pattern once" {
  lamps = each(1..=12)
  necklaces = Necklaces.new(Ring { rule: 0, lamps })
  var weights = Map<Int, Int>()
  for pattern in 0..1 << lamps { weights.increment(plain_name(lamps, pattern)) }

  expect List.filled_by(necklaces.count, id => Int(necklaces.name(id))) == weights.keys()
  expect List.filled_by(necklaces.count, id => Int(necklaces.weight(id))) == weights.values()
}

// 21 lamps make more necklaces than go to a core at once.
test "each necklace leads to the one that its step is in" {
  (rule, lamps) = each((30, 1), (1, 2), (110, 3), (45, 12), (110, 21))
  necklaces = Necklaces.new(Ring { rule: u8(rule), lamps })
  next = necklaces.successors()
  for id in 0..necklaces.count by necklaces.count.ceil_div(1000) {
    stepped = plain.step(rule, lamps, necklaces.name(id))
    expect necklaces.name(next[id]) == plain_name(lamps, stepped)
  }
}

test "a path goes from successor to successor" (rule: u8, start: u8) {
  necklaces = Necklaces.new(Ring { rule, lamps: 12 })
  next = necklaces.successors()
  path = necklaces.path_after(start, 100)
  expect path == ([Id(start)] + copy path[..99]).map(id => next[id])
}
