import ./plain
import ./ring { Ring }

type SmallRing = Int where 1 <= it <= 9
type ShortLeap = Int where 0 <= it <= 4

test "listing and searching both find the plain version's slowest starts" (
  rule: u8,
  lamps: SmallRing,
  leap: ShortLeap,
) {
  set_time_limit(120s)
  census = Census.new(Ring { rule, lamps })
  core = Core.new(census, leap)
  expected = plain.groups(lamps, plain.fates(rule, lamps)).map(group => u32(group.slowest))
  every_group = List.filled_by(expected.size, number => number)
  for budget in [0, 20 * expected.size, 1 << 40] {
    expect starts(census, core, every_group, budget) == expected
    expect starts(census, core, [expected.size - 1, 0], budget)
      == [expected[expected.size - 1], expected[0]]
  }
}
