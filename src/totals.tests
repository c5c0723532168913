import ./ring { Ring }

const pair = Group {
  cycle: Cycle { pattern: 0b0111, period: 2, beat: 1, copies: 2 },
  starts_each: 6,
  lead_in: 2,
}

fn totals_of(groups: [Group]) -> Totals {
  var totals = Totals {}
  for group in groups { totals.add(group) }
  totals
}

test "a group agrees with its copies, but not if one is lost or listed twice" {
  ring = Ring { rule: 110, lamps: 4 }
  (first, second) = (pair.single(ring, 0), pair.single(ring, 1))
  expect totals_of([first, second]).agrees_with(totals_of([pair]))
  expect not totals_of([first]).agrees_with(totals_of([pair]))
  expect not totals_of([first, second, second]).agrees_with(totals_of([pair]))
}

test "a count that's too high doesn't pass for a cycle that wasn't found" {
  stray = Group.alone(Cycle { pattern: 0b0001, period: 2, beat: 1, copies: 1 })
  overcounted = totals_of([Group { ..pair, starts_each: 7 }])
  expect overcounted.starts == totals_of([pair, stray]).starts
  expect not overcounted.agrees_with(totals_of([pair, stray]))
}
