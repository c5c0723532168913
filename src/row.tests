// Worked by hand. Under rule 110, ...# goes to ..##, then .###, then ##.# and back to .###. The
// other copy has ###. and #.##.
const small = Ring { rule: 110, lamps: 4 }

const whole = Group {
  cycle: Cycle { pattern: 0b0111, period: 2, beat: 1, copies: 2 },
  starts_each: 6,
  lead_in: 2,
}

fn checked(group: Group, is_grouped: Bool, slowest: Pattern) -> Row? {
  Row.checked(small, Cycle.through(small, 0b0111), group, is_grouped, slowest)
}

test "a right row gets a start that reaches its own copy" {
  expect checked(whole, true, 0b0001)?.slowest == Slowest { name: 0b0001, aimed: 0b0001 }
  expect checked(whole.single(small, 1), false, 0b0001)?.slowest
    == Slowest { name: 0b0001, aimed: 0b0010 }
}

test "a row with a wrong cycle is refused" {
  (pattern, period, copies, is_grouped) = each(
    (0b0111, 4, 2, true),
    (0b0111, 2, 4, true),
    (0b0111, 2, 1, true),
    (0b1110, 4, 1, false),
    (0b1110, 2, 2, false),
    (0b1101, 2, 1, false),
    (0b0011, 2, 1, false),
  )

  cycle = Cycle { pattern: u32(pattern), period, beat: 1, copies }
  expect checked(Group { ..whole, cycle }, is_grouped, 0b0001) is none
}

test "a row with a wrong beat is refused, even one after which its pattern is back" {
  (group, is_grouped) = each((whole, true), (whole.single(small, 1), false))
  cycle = Cycle { ..group.cycle, beat: each(0, 2) }
  expect checked(Group { ..group, cycle }, is_grouped, 0b0001) is none
}

test "a row whose start is quicker, slower or ends elsewhere is refused" {
  expect checked(whole, true, 0b0011) is none
  expect checked(Group { ..whole, lead_in: 1 }, true, 0b0001) is none
  expect checked(whole, true, 0b0101) is none
}

test "a row is refused if its count of starts doesn't fit its lead-in" {
  expect checked(Group { ..whole, lead_in: 0 }, true, 0b0111) is none
  expect checked(Group { ..whole, starts_each: 3 }, true, 0b0001) is none
  expect checked(Group { ..whole, starts_each: 1, lead_in: 0 }, true, 0b0111) is none

  // The cycle's two patterns and the two on the way there are the fewest that fit.
  expect checked(Group { ..whole, starts_each: 4 }, true, 0b0001) is not none
}
