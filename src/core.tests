import ./plain

type SmallRing = Int where 1 <= it <= 9

// With a leap that's longer than most lead-ins on a small ring, every group would be shallow.
type ShortLeap = Int where 0 <= it <= 4

test "it finds the plain version's groups, with any leap" (
  rule: u8,
  lamps: SmallRing,
  leap: ShortLeap,
) {
  set_time_limit(120s)
  core = Core.new(Census.new(Ring { rule, lamps }), leap)
  found = List.filled_by(core.basins.size, number => core.group(number)).map(group => {
    plain.Ending {
      cycle: group.cycle.pattern,
      period: group.cycle.period,
      starts: group.starts_each,
      lead_in: group.lead_in,
    }
  })

  expect found == plain.groups(lamps, plain.fates(rule, lamps)).map(group => group.ending)
}
