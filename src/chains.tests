import ./plain
import ./ring { Ring }

type SmallRing = Int where 3 <= it <= 9

test "it finds the plain version's groups that have a station" (
  rule: u8,
  lamps: SmallRing,
  run: SmallRing,
) {
  set_time_limit(120s)
  ring = Ring { rule, lamps }
  stations = Stations.new(ring, min(run, lamps), plain.unreachable(rule, lamps).size > 0)
  expected = plain.groups(lamps, plain.fates(rule, lamps))
    .filter(group => group.ending.lead_in > 0 or group.ending.cycle < stations.waypoint_limit)

  found = groups(Census.new(ring), stations).map(each => {
    Group { cycle, starts_each, lead_in } = each.group
    expect cycle.beat == plain.beat(rule, lamps, cycle.pattern)
    ending = plain.Ending {
      cycle: cycle.pattern,
      period: cycle.period,
      starts: starts_each,
      lead_in,
    }

    plain.Group { ending, copies: cycle.copies, slowest: each.slowest }
  })

  expect found == expected
}
