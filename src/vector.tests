import ./plain
import ./ring { Lamps }

test "each lane is stepped and named as the plain version does it" (
  rule: u8,
  lamps: Lamps,
  words: [u32; lanes],
) {
  ring = Ring { rule, lamps }
  var patterns = words
  for edit pattern in patterns { pattern &= ring.all_lit() }

  later = stepped(ring, patterns, 2)
  names = named(ring, patterns)
  places = places_between(ring, patterns, names)
  for k, pattern in patterns {
    expect names[k] == plain.rotations(lamps, pattern)[places[k]]
    expect later[k] == plain.step(rule, lamps, plain.step(rule, lamps, pattern))
    expect Int(names[k]) == plain.rotations(lamps, pattern).min()
  }
}

test "a list of any size goes through vectors unchanged" {
  size = each(0, 1, 31, 32, 33, 70)
  items = List.filled_by(size, at => u32(at + 1))
  var stored = List.filled(size, u32(0)), packed = List.filled(size + lanes, u32(0)), end = 0
  for at in 0..size by lanes {
    vector = load(items, at)
    store(vector, edit stored, at)
    end = pack(
      vector,
      first_lanes(size - at) & lanes_where(k => vector[k] % 2 == 0),
      edit packed,
      end,
    )
  }

  expect stored == items and packed[..end] == items.filter(item => item % 2 == 0)
}
