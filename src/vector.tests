import ./plain
import ./ring { Lamps }

test "each lane is stepped and named as the plain version does it" (
  rule: u8,
  lamps: Lamps,
  words: [u32; lanes],
) {
  ring = Ring { rule, lamps }
  var patterns = words
  for edit pattern in patterns { pattern &= ring.all_lit() }

  later = stepped(ring, patterns, 2)
  names = named(ring, patterns)
  places = places_between(ring, patterns, names)
  for k, pattern in patterns {
    expect names[k] == plain.rotations(lamps, pattern)[places[k]]
    expect later[k] == plain.step(rule, lamps, plain.step(rule, lamps, pattern))
    expect Int(names[k]) == plain.rotations(lamps, pattern).min()
  }
}
