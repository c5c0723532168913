import ./plain

fn Entry.figures(self) -> plain.Figures {
  Kinds { frozen, sliding, brief, lively } = @kinds
  plain.Figures { lively, brief, sliding, frozen, beat: @longest_beat, lead_in: @longest_lead_in }
}

fn plain_dark(rule: Int, lamps: Int) -> Int { plain.frozen_at(plain.fates(rule, lamps), 0) }

test "every rule on the smallest rings, twin or not, gets the plain version's figures" {
  set_time_limit(120s)
  (lamps, counts_dark) = (each(1..8), each(false, true))
  var seen = List<u8>()
  for entry in ranked(lamps, List.filled_by(256, rule => u8(rule)), 3, :lively, counts_dark) {
    for rule in [entry.twins.rule] + entry.twins.others {
      expect entry.figures() == plain.figures(rule, lamps, 3)
      expect entry.dark == if counts_dark { plain_dark(rule, lamps) } else { none }
      seen.push(rule)
    }
  }

  expect seen.sorted() == List.filled_by(256, rule => u8(rule))
}

test "a row has all the twins of its first rule that have the same dark count, and no others" {
  set_time_limit(120s)
  lamps = each(1, 4, 7)
  for entry in ranked(lamps, List.filled_by(256, rule => u8(rule)), 3, :lively, true) {
    Twins { rule, others } = entry.twins
    expect [Int(rule)] + others.map(other => Int(other))
      == plain.twins(rule).filter(twin => plain_dark(twin, lamps) == plain_dark(rule, lamps))
  }
}

// On a small ring, there are many ties.
test "ties go to more lively starts, then brief, then sliding, and then the smaller rule" {
  set_time_limit(120s)
  (lamps, order, counts_dark) = (each(4, 6), each(Order.all), each(false, true))
  entries = ranked(lamps, List.filled_by(256, rule => u8(255 - rule)), 3, order, counts_dark)

  // Sorts are stable, so the last one decides, and those before break its ties.
  var expected = entries.sorted_by(entry => entry.twins.rule)
  expected.sort_by(entry => -entry.kinds.sliding)
  expected.sort_by(entry => -entry.kinds.brief)
  expected.sort_by(entry => -entry.kinds.lively)
  if order == :beat { expected.sort_by(entry => -entry.longest_beat) }
  if order == :lead_in { expected.sort_by(entry => -entry.longest_lead_in) }
  expect entries == expected
}
