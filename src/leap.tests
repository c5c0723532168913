test "a leap is no longer than the rule's lead-ins need" {
  leaps = [4, 90, 150, 110].map(rule => choose_leap(Ring { rule: u8(rule), lamps: 30 }))
  expect leaps == [0, 0, 1, max_leap]
}
