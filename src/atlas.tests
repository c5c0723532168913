import sim
import tasks
import ./plain
import ./survey { Survey }

fn expect_plain_answers(rule: u8, lamps: Int) {
  atlas = Atlas.new(Ring { rule, lamps })
  unreachable = plain.unreachable(rule, lamps)
  expect atlas.unreachable
    == Unreachable { count: unreachable.size, smallest: unreachable.first().map(it => u32(it)) }

  // Undoing the grouping has to give each of the plain version's cycles once.
  fates = plain.fates(rule, lamps)
  var endings = List<plain.Ending>()
  atlas.each_group((group, slowest) => {
    Group { cycle, starts_each, lead_in } = group
    expect atlas.slowest_starts([group]) == [slowest]
    copies = Set.of(plain.rotations(lamps, cycle.pattern).map(rotated => fates[rotated].cycle))
    expect copies.size == cycle.copies and copies.keys().min() == Int(cycle.pattern)
    expect copies.all(name => plain.beat(rule, lamps, name) == cycle.beat)
    expect copies.has(fates[slowest].cycle) and fates[slowest].lead_in == lead_in
    for name in copies {
      endings.push(plain.Ending { cycle: name, period: cycle.period, starts: starts_each, lead_in })
    }
  })

  expect endings.sorted_by(ending => ending.cycle) == plain.endings(fates)
  expect endings.sum(ending => ending.starts) == 1 << lamps

  for pattern in [0, atlas.ring.all_lit()] {
    expect atlas.starts_frozen_at(pattern) == plain.frozen_at(fates, pattern)
  }
}

test "every rule on the smallest rings agrees with the plain version" {
  set_time_limit(120s)
  for rule in 0..256 {
    for lamps in 1..=8 { expect_plain_answers(u8(rule), lamps) }
  }
}

type LargerRing = Int where 9 <= it <= 12

test "any rule on a larger ring agrees with the plain version" (rule: u8, lamps: LargerRing) {
  set_time_limit(120s)
  expect_plain_answers(rule, lamps)
}

// Few rules use chains on a ring that's small enough for the tests above.
test "the rules that lose few patterns agree with the plain version" {
  set_time_limit(120s)
  (rule, lamps) = each((45, 10), (45, 11), (154, 12), (150, 11), (170, 12), (15, 10))
  expect Atlas.new(Ring { rule: u8(rule), lamps }).method is :chains(_)
  expect_plain_answers(u8(rule), lamps)
}

// Rule 1 blinks between the two patterns. Under rule 255, the dark one is on no cycle at all.
test "no start freezes at a pattern that doesn't stay as it is" {
  blinking = Atlas.new(Ring { rule: 1, lamps: 4 })
  expect blinking.starts_frozen_at(0) == 0 and blinking.starts_frozen_at(0b1111) == 0

  lighting = Atlas.new(Ring { rule: 255, lamps: 4 })
  expect lighting.starts_frozen_at(0) == 0 and lighting.starts_frozen_at(0b1111) == 16
}

// Returns true if a survey notices that the first group has been given this many starts too many.
fn is_overcount_noticed(take atlas: Atlas, extra: Int) -> Bool {
  :chains(chained) = edit atlas.method else panic("the rule loses few patterns")
  edit group = chained.found[0].group
  expect group.cycle.copies == 1
  group.starts_each += extra

  sim.allow_panics(1000)
  _ = tasks.isolated(() => Survey.of(atlas, 20).totals) catch _ { return true }

  false
}

// This ring has a stray group of 144 starts.
test "a count that's too high can't stand in for a cycle that wasn't looked for" {
  set_time_limit(120s)
  atlas = Atlas.new(Ring { rule: 30, lamps: 18 })
  expect not is_overcount_noticed(atlas, 0) and is_overcount_noticed(atlas, 144)
}

test "a count that's too high is noticed, wherever the search has got to when it adds up" {
  set_time_limit(120s)
  atlas = Atlas.new(Ring { rule: u8(each(86, 45, 106)), lamps: 18 })
  var unsearched = 0
  for part in reverse 1..atlas.part_count() {
    before = unsearched
    atlas.each_series_in(part, (first, patterns) => {
      unsearched += first.starts() * patterns.size
    })

    if unsearched > before { expect is_overcount_noticed(atlas, unsearched) }
  }

  expect unsearched > 0
}
