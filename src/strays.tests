import ./plain

type SmallRing = Int where 3 <= it <= 10

test "it finds the plain version's cycles that have no station" (
  rule: u8,
  lamps: SmallRing,
  run: SmallRing,
) {
  set_time_limit(120s)
  expect_plain_strays(rule, lamps, min(run, lamps))
}

test "the same, for rules with many strays" {
  set_time_limit(120s)
  (rule, lamps) = each((45, 11), (106, 11), (150, 11), (154, 12), (170, 12), (51, 8))
  expect_plain_strays(u8(rule), lamps, 6)
}

fn expect_plain_strays(rule: u8, lamps: Int, waypoint_run: Int) {
  census = Census.new(Ring { rule, lamps })
  stations = Stations.new(census.ring, waypoint_run, plain.unreachable(rule, lamps).size > 0)
  expected = plain.groups(lamps, plain.fates(rule, lamps))
    .filter(
      group => group.ending.lead_in == 0 and group.ending.cycle >= 1 << (lamps - waypoint_run)
    )
    .map(group => Cycle {
      pattern: u32(group.ending.cycle),
      period: group.ending.period,
      beat: u32(plain.beat(rule, lamps, group.ending.cycle)),
      copies: group.copies,
    })

  found = List.filled_by(census.names.part_count(), part => cycles_in(census, stations, part))
  expect found.flatten() == expected
}
