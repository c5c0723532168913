// Measures a cycle without going all the way around it.
//
// A rule treats every lamp alike. So once a pattern has come back rotated, which we call a lap, the
// same lap repeats from there, and the rotations add up until they come full circle.
import ./ring { Lamps, Pattern, Ring, max_lamps }

pub data Cycle {
  pattern: Pattern,  // one of the patterns on it
  period: Int,
  copies: Int,  // how many different cycles its rotations make, counting itself
}

// A pattern is first met after `steps` steps, rotated by `places`.
data Lap { steps: Int, places: Int }

// The pattern has to be on a cycle, or this never returns.
pub fn Cycle.through(ring: Ring, pattern: Pattern) -> Cycle {
  require pattern <= ring.all_lit()

  lap = lap_to(ring, pattern, pattern)
  laps = laps_to_close(ring, pattern, lap.places)
  Cycle { pattern, period: laps * lap.steps, copies: ring.rotation_count(pattern) / laps }
}

// Given a start that reaches one of this cycle's copies, returns a rotation that reaches this one.
pub fn Cycle.aim(self, ring: Ring, start: Pattern) -> Pattern {
  lap = lap_to(ring, start, @pattern)
  ring.rotate(start, (ring.lamps - lap.places) % ring.lamps)
}

// Takes one step or more from `start`, until it meets a rotation of `target`.
simd fn lap_to(ring: Ring, start: Pattern, target: Pattern) -> Lap {
  var rotations = [target; max_lamps]
  for places in 0..ring.lamps { rotations[places] = ring.rotate(target, places) }

  var now = start, steps = 0
  loop {
    now = ring.step(now)
    steps += 1

    var matches: u32 = 0
    for places in 0..max_lamps {
      matches |= if rotations[places] == now { u32(1) << places } else { 0 }
    }

    if matches != 0 { return Lap { steps, places: matches.trailing_zeros() } }
  }
}

// Returns how many times the pattern has to be rotated by `places` to be itself again.
fn laps_to_close(ring: Ring, pattern: Pattern, places: Int) -> Int {
  require 0 <= places < ring.lamps

  var laps = 1, rotated = ring.rotate(pattern, places)
  while rotated != pattern {
    rotated = ring.rotate(rotated, places)
    laps += 1
  }

  laps
}
