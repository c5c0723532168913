import ./plain

test "the 256 rules make 88 sets of twins, which are the plain version's" {
  set_time_limit(120s)
  all = among(List.filled_by(256, rule => u8(rule)))
  expect all.size == 88 and all.sum(twins => twins.count()) == 256
  for twins in all {
    expect plain.twins(twins.rule) == [Int(twins.rule)] + twins.others.map(rule => Int(rule))
  }
}

// 110 is the smallest twin of 124 and 193. Only swapping both sides and colors turns 30 into 149.
test "a twin that isn't named appears nowhere, and order and repeats don't matter" {
  expect among([193, 149, 30, 2, 124, 30]) == [
    Twins { rule: 2, others: [] },
    Twins { rule: 30, others: [149] },
    Twins { rule: 124, others: [193] },
  ]
}
