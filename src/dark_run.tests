import ./plain

type WideEnough = Int where 3 <= it <= max_lamps

test "a pattern has a run just if its name begins with one, and is then named" (
  lamps: WideEnough,
  run: Run,
  words: [u32; lanes],
) {
  ring = Ring { rule: 0, lamps }
  length = min(run, lamps)

  // Random lamps seldom make a long run, so each lane gets one of another length, somewhere.
  var patterns = words
  for k, edit pattern in patterns {
    pattern = ring.rotate((pattern & ring.all_lit()) >> (k / 2), k % lamps)
  }

  dark_run = DarkRun.new(ring, length)
  (starts, names) = (dark_run.starts(patterns), dark_run.named(patterns))
  for k, pattern in patterns {
    rotations = plain.rotations(lamps, pattern)
    expect (starts[k] != 0) == rotations.any(it => it < 1 << (lamps - length))
    expect if starts[k] != 0 { Int(names[k]) == rotations.min() } else { rotations.has(names[k]) }
  }
}
