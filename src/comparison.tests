import ./plain

fn Entry.figures(self) -> plain.Figures {
  Kinds { frozen, sliding, brief, lively } = @kinds
  plain.Figures { lively, brief, sliding, frozen, beat: @longest_beat, lead_in: @longest_lead_in }
}

test "every rule on the smallest rings, twin or not, gets the plain version's figures" {
  set_time_limit(120s)
  lamps = each(1..8)
  var seen = List<u8>()
  for entry in ranked(lamps, List.filled_by(256, rule => u8(rule)), 3, :lively) {
    for rule in [entry.twins.rule] + entry.twins.others {
      expect entry.figures() == plain.figures(rule, lamps, 3)
      seen.push(rule)
    }
  }

  expect seen.sorted() == List.filled_by(256, rule => u8(rule))
}

// On a small ring, there are many ties.
test "ties go to more lively starts, then brief, then sliding, and then the smaller rule" {
  set_time_limit(120s)
  (lamps, order) = (each(4, 6), each(Order.all))
  entries = ranked(lamps, List.filled_by(256, rule => u8(255 - rule)), 3, order)

  // Sorts are stable, so the last one decides, and those before break its ties.
  var expected = entries.sorted_by(entry => entry.twins.rule)
  expected.sort_by(entry => -entry.kinds.sliding)
  expected.sort_by(entry => -entry.kinds.brief)
  expected.sort_by(entry => -entry.kinds.lively)
  if order == :beat { expected.sort_by(entry => -entry.longest_beat) }
  if order == :lead_in { expected.sort_by(entry => -entry.longest_lead_in) }
  expect entries == expected
}
