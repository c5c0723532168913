import ./plain
import ./ring { Lamps }

type Steps = Int where 0 <= it <= 4

test "every rule drifts as the plain version steps, rotated" {
  words: List<u32> = [0x1234_5678, 0xfedc_ba98, 0x8000_0001]
  lamps = each(1, 2, 3, 31, 32)
  for rule in 0..256 {
    ring = Ring { rule: u8(rule), lamps }
    starts = words.map(word => word & ring.all_lit())
    var batch = Batch.of(starts)
    advance(ring, edit batch, 2)
    for at, start in starts {
      expected = plain.step(rule, lamps, plain.step(rule, lamps, start))
      expect batch.items()[at] == plain.rotations(lamps, expected)[2 % lamps]
    }
  }
}

test "a run that's seen is there, and one inside the word is seen" (
  rule: u8,
  lamps: Lamps,
  steps: Steps,
  run: Run,
  words: [u32; lanes],
) {
  if lamps == 1 { return }
  ring = Ring { rule, lamps }
  var starts = words
  for k, edit start in starts { start = (start & ring.all_lit()) >> (k / 2) }

  var patterns = copy starts
  avoided = avoid_run(ring, edit patterns, steps, run)
  for k, start in starts {
    var now = Int(start), is_there = false, is_inside = false
    for _ in 0..steps {
      now = plain.rotations(lamps, plain.step(rule, lamps, now))[1]
      is_there |= plain.rotations(lamps, now).any(it => it % (1 << run) == 0)
      for low in 0..=lamps - run { is_inside |= (now >> low) % (1 << run) == 0 }
    }

    expect patterns[k] == now
    expect if (avoided >> k) & 1 == 0 { is_there } else { not is_inside }
  }
}
