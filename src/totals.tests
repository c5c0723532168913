import ./ring { Ring }

const pair = Group {
  cycle: Cycle { pattern: 0b0111, period: 2, beat: 1, copies: 2 },
  starts_each: 6,
  lead_in: 2,
}

fn totals_of(groups: [Group]) -> Totals {
  var totals = Totals.new(20)
  for group in groups { totals.add(group) }
  totals
}

test "a group agrees with its copies, but not if one is lost or listed twice" {
  ring = Ring { rule: 110, lamps: 4 }
  (first, second) = (pair.single(ring, 0), pair.single(ring, 1))
  expect totals_of([first, second]).agrees_with(totals_of([pair]))
  expect not totals_of([first]).agrees_with(totals_of([pair]))
  expect not totals_of([first, second, second]).agrees_with(totals_of([pair]))
}

test "a count that's too high doesn't pass for a cycle that wasn't found" {
  stray = Group.alone(Cycle { pattern: 0b0001, period: 2, beat: 1, copies: 1 })
  overcounted = totals_of([Group { ..pair, starts_each: 7 }])
  expect overcounted.starts == totals_of([pair, stray]).starts
  expect not overcounted.agrees_with(totals_of([pair, stray]))
}

fn with_beat(period: Int, beat: u32) -> Group {
  Group.alone(Cycle { pattern: 0b0001, period, beat, copies: 1 })
}

test "each start is counted for one kind, and the longest beat needn't have the longest period" {
  var totals = totals_of([with_beat(1, 1), with_beat(57, 19)])
  totals.join(totals_of([with_beat(30, 1), with_beat(20, 20)]))
  totals.add(with_beat(21, 21), 3)
  expect totals.kinds == Kinds { frozen: 1, sliding: 30, brief: 57, lively: 83 }
  expect totals.longest(:beat) == 21 and totals.longest(:period) == 57
}

test "totals don't agree if only a kind or the longest beat differs" {
  totals = totals_of([with_beat(40, 20), with_beat(4, 2)])
  expect not totals.agrees_with(totals_of([with_beat(40, 20), with_beat(4, 1)]))
  expect not totals.agrees_with(totals_of([with_beat(40, 40), with_beat(4, 2)]))
}

test "a tie for the longest goes to the smaller pattern, whichever is added or joined first" {
  larger = Group { ..pair, cycle: Cycle { ..pair.cycle, pattern: 0b1011 } }
  (first, second) = each((pair, larger), (larger, pair))
  var joined = totals_of([first])
  joined.join(totals_of([second]))
  for totals in [joined, totals_of([first, second])] {
    expect Length.all.all(length => totals.longest_cycle(length) == pair.cycle)
    expect totals.slowest == pair
  }
}
