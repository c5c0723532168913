import ./plain
import ./ring { Lamps }

test "a pattern has a run just if its name begins with one" (
  lamps: Lamps,
  length: Length,
  words: [u32; lanes],
) {
  ring = Ring { rule: 0, lamps }
  fitted = min(length, lamps)

  // Random lamps seldom make a long run, so each lane gets one of another length, somewhere.
  var patterns = words
  for k, edit pattern in patterns {
    pattern = ring.rotate((pattern & ring.all_lit()) >> (k / 2), k % lamps)
  }

  runs = DarkRun.new(ring, fitted).find(patterns)
  for k, pattern in patterns {
    expect (runs[k] != 0) == plain.rotations(lamps, pattern).any(it => it < 1 << (lamps - fitted))
  }
}
