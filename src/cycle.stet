// Measures a cycle without going all the way around it.
//
// A rule treats every lamp alike. So once a pattern has come back rotated, which we call a lap, the
// same lap repeats from there, and the rotations add up until they come full circle.
import masks
import ./ring { Lamps, Pattern, Ring, max_lamps }
import ./symmetry { after, rotation_keeps_fate, rotations_add, steps_add, wrap }

pub data Cycle {
  pattern: Pattern,  // one of the patterns on it
  period: Int,
  copies: Int,  // how many different cycles its rotations make, counting itself
}

// A pattern is first met after `steps` steps, rotated by `places`.
pub data Lap { steps: Int, places: Int }

// The pattern has to be on a cycle, or this never returns.
pub fn Cycle.through(ring: Ring, pattern: Pattern) -> Cycle {
  require pattern <= ring.all_lit()

  // The pattern is back after the period, and no sooner.
  claim result.pattern == pattern and result.period >= 1
  claim after(ring, pattern, result.period) == pattern
  claim every steps in 1..result.period { after(ring, pattern, steps) != pattern }

  lap = lap_to(ring, pattern, pattern)
  var laps = 1, period = lap.steps, now = ring.rotate(pattern, lap.places)
  spec var places = lap.places
  prove ring.rotate(pattern, 0) == pattern
  while now != pattern {
    invariant now == after(ring, pattern, period) and now == ring.rotate(pattern, places)

    // Only the end of a lap can close the cycle, so skipping the steps between misses nothing.
    invariant every steps in 1..period { after(ring, pattern, steps) != pattern }

    proof next_lap(ring, pattern, lap, period, places)
    spec places = wrap(ring, places + lap.places)
    now = ring.rotate(now, lap.places)
    period += lap.steps
    laps += 1
  }

  Cycle { pattern, period, copies: ring.rotation_count(pattern) / laps }
}

// Measures the cycle through a pattern whose lap is known, and which has this many rotations.
pub inline fn Cycle.of_lap(pattern: Pattern, rotations: Lamps, lap: Lap) -> Cycle {
  require 0 <= lap.places < max_lamps

  (copies, laps) = circuits[rotations - 1][lap.places]
  Cycle { pattern, period: lap.steps * laps, copies }
}

// By a pattern's count of rotations, less one, and the places that a lap turns it: how many cycles
// those rotations fall into, and how many are on each.
const circuits: List<List<(u8, u8)>> = List.filled_by(max_lamps, less_one => {
  List.filled_by(max_lamps, places => {
    copies = (less_one + 1).gcd(places)
    (u8(copies), u8((less_one + 1) / copies))
  })
})

// Given a start that reaches one of this cycle's copies, returns a rotation that reaches this one.
pub fn Cycle.aim(self, ring: Ring, start: Pattern) -> Pattern {
  lap = lap_to(ring, start, @pattern)
  ring.rotate(start, (ring.lamps - lap.places) % ring.lamps)
}

// Visits the name of each necklace on the cycle through this name, ending with that one.
pub inline fn each_on_lap(ring: Ring, name: Pattern, visit: fn(Pattern)) {
  var now = name
  loop {
    now = ring.step(now)
    reached = ring.smallest_rotation(now)
    visit(reached)
    if reached == name { return }
  }
}

// Takes one step or more from `start`, until it meets a rotation of `target`.
simd fn lap_to(ring: Ring, start: Pattern, target: Pattern) -> Lap {
  require target <= ring.all_lit()
  claim is_lap(ring, start, target, result)

  // The spare lanes repeat the first, so they're never the first to match.
  var rotations = [target; max_lamps]
  for places in 0..ring.lamps { rotations[places] = ring.rotate(target, places) }

  prove ring.rotate(target, 0) == target
  var now = start, steps = 0
  loop {
    invariant steps >= 0 and now == after(ring, start, steps)

    now = ring.step(now)
    steps += 1
    matches = masks.bitmask_x32(k => rotations[k] == now)
    if matches != 0 { return Lap { steps, places: masks.first_set_bit(matches) } }
  }
}

spec fn is_rotation(ring: Ring, pattern: Pattern, of: Pattern) -> Bool {
  any places in 0..ring.lamps { pattern == ring.rotate(of, places) }
}

spec fn is_lap(ring: Ring, start: Pattern, target: Pattern, lap: Lap) -> Bool {
  lap.steps >= 1
    and 0 <= lap.places < ring.lamps
    and after(ring, start, lap.steps) == ring.rotate(target, lap.places)
    and every steps in 1..lap.steps { not is_rotation(ring, after(ring, start, steps), target) }
}

// From a rotation of the pattern, a lap rotates it further, and doesn't pass it on the way.
proof fn next_lap(ring: Ring, pattern: Pattern, lap: Lap, done: Int, places: Int) {
  require pattern <= ring.all_lit(), is_lap(ring, pattern, pattern, lap)
  require done >= 0,
    0 <= places < ring.lamps,
    after(ring, pattern, done) == ring.rotate(pattern, places)
  claim after(ring, pattern, done + lap.steps)
    == ring.rotate(after(ring, pattern, done), lap.places)
  claim after(ring, pattern, done + lap.steps)
    == ring.rotate(pattern, wrap(ring, places + lap.places))
  claim every steps in done + 1..done + lap.steps { after(ring, pattern, steps) != pattern }

  steps_add(ring, pattern, done, lap.steps)
  rotation_keeps_fate(ring, pattern, places, lap.steps)
  rotations_add(ring, pattern, places, lap.places)
  rotations_add(ring, pattern, lap.places, places)
  prove every steps in done + 1..done + lap.steps { after(ring, pattern, steps) != pattern } by {
    steps_add(ring, pattern, done, steps - done)

    // If the pattern came up here, a rotation of it would have ended the first lap sooner.
    rotation_keeps_fate(ring, pattern, places, steps - done)
    rotation_goes_both_ways(ring, after(ring, pattern, steps - done), places)
  }
}

proof fn rotation_goes_both_ways(ring: Ring, pattern: Pattern, places: Int) {
  require pattern <= ring.all_lit(), 0 <= places < ring.lamps
  claim is_rotation(ring, pattern, ring.rotate(pattern, places))

  rotations_add(ring, pattern, places, wrap(ring, -places))
  prove pattern == ring.rotate(ring.rotate(pattern, places), wrap(ring, -places))
}
