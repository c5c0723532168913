import ./plain

type SmallRing = Int where 1 <= it <= 8

test "it measures every cycle as the plain version does" (rule: u8, lamps: SmallRing) {
  fates = plain.fates(rule, lamps)
  for pattern, fate in fates {
    if fate.lead_in > 0 { continue }
    copies = Set.of(plain.rotations(lamps, pattern).map(rotated => fates[rotated].cycle)).size
    beat = plain.beat(rule, lamps, pattern)
    expect Cycle.through(Ring { rule, lamps }, u32(pattern))
      == Cycle { pattern: u32(pattern), period: fate.period, beat: u32(beat), copies }
  }
}

// Rule 170 only rotates the ring, and rule 204 changes nothing.
test "a pattern that repeats around the ring has a shorter period, or fewer copies" {
  expect Cycle.through(Ring { rule: 170, lamps: 32 }, 1).period == 32
  expect Cycle.through(Ring { rule: 170, lamps: 32 }, 0x0101_0101).period == 8
  expect Cycle.through(Ring { rule: 170, lamps: 32 }, 0x0101_0101).copies == 1
  expect Cycle.through(Ring { rule: 204, lamps: 32 }, 0x0101_0101).copies == 8
}

test "a start can be aimed at any copy of its cycle" (rule: u8, lamps: SmallRing) {
  ring = Ring { rule, lamps }
  fates = plain.fates(rule, lamps)
  for start, fate in fates {
    for on_copy in plain.rotations(lamps, fate.cycle) {
      aimed = Cycle.through(ring, u32(on_copy)).aim(ring, u32(start), fate.lead_in)
        else panic("it takes that long")
      expect fates[aimed] == plain.Fate { ..fate, cycle: fates[on_copy].cycle }
    }
  }
}

test "a start isn't aimed with another lead-in, or at another group" (rule: u8, lamps: SmallRing) {
  ring = Ring { rule, lamps }
  fates = plain.fates(rule, lamps)
  for start, fate in fates {
    cycle = Cycle.through(ring, u32(fate.cycle))
    for lead_in in [fate.lead_in - 1, fate.lead_in + 1, fate.lead_in + fate.period] {
      if lead_in >= 0 { expect cycle.aim(ring, u32(start), lead_in) is none }
    }

    other = fates[(start + 1) % fates.size].cycle
    is_a_copy = plain.rotations(lamps, other).any(rotated => fates[rotated].cycle == fate.cycle)
    expect (Cycle.through(ring, u32(other)).aim(ring, u32(start), fate.lead_in) is not none)
      == is_a_copy
  }
}
