// The kind of the cycle through one lit lamp.
fn kind(rule: u8, lamps: Int, bar: Bar) -> Kind {
  Kind.of(Cycle.through(Ring { rule, lamps }, 1), bar)
}

// Rule 204 changes nothing, and rule 2 moves a lone lamp along.
test "a pattern that only travels isn't lively, however long its period" {
  expect kind(204, 30, 2) == :frozen and kind(2, 30, 2) == :sliding
}

// Rule 51 swaps lit and dark. On two lamps, that's the same as rotating.
test "a beat is lively from the bar on" {
  expect kind(51, 3, 2) == :lively and kind(51, 3, 3) == :brief and kind(51, 2, 2) == :sliding
}
