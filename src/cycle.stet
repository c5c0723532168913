// Measures a cycle without going all the way around it.
//
// A rule treats every lamp alike. So once a pattern has come back rotated, which we call a lap, the
// same lap repeats from there, and the rotations add up until they come full circle.
part proofs/cycle

import masks
import ./ring { Lamps, Pattern, Ring, max_lamps }
import ./symmetry { after, is_rotation, is_rotation_count, turned }

// A listing holds millions of these, so the beat shares a word with the pattern. It fits, since a
// lap meets no necklace twice.
pub data Cycle {
  pattern: Pattern,  // one of the patterns on it
  beat: u32,         // the steps of a lap, after which the pattern is back, in place or rotated
  period: Int,
  copies: Int,  // how many different cycles its rotations make, counting itself
}

// A pattern is first met after `steps` steps, rotated by `places`.
pub data Lap { steps: Int, places: Int }

// The pattern has to be on a cycle.
pub fn Cycle.through(ring: Ring, pattern: Pattern) -> Cycle {
  require pattern <= ring.all_lit()
  claim result.pattern == pattern and result.is_measured(ring)

  met = meeting(ring, pattern, pattern, ring.pattern_count())
    else panic("the pattern is on a cycle")
  Cycle.after_lap(ring, pattern, met.lap)
}

// Measures the cycle through a pattern whose lap is known.
pub inline fn Cycle.after_lap(ring: Ring, pattern: Pattern, lap: Lap) -> Cycle {
  proved require pattern <= ring.all_lit(), is_lap(ring, pattern, pattern, lap)
  claim result.pattern == pattern and result.is_measured(ring)

  rotations = ring.rotation_count(pattern)
  proof laps_make_cycle(ring, pattern, rotations, lap)
  Cycle.of_lap(pattern, rotations, lap)
}

// The same, for a pattern that's known to have this many rotations.
pub inline fn Cycle.of_lap(pattern: Pattern, rotations: Lamps, lap: Lap) -> Cycle {
  require 0 <= lap.places < max_lamps

  (copies, laps) = circuits[rotations - 1][lap.places]
  Cycle { pattern, period: lap.steps * laps, beat: u32(lap.steps), copies }
}

// By a pattern's count of rotations, less one, and the places that a lap turns it: how many cycles
// those rotations fall into, and how many are on each.
const circuits: Circuits = List.filled_by(max_lamps, less_one => {
  List.filled_by(max_lamps, places => {
    copies = (less_one + 1).gcd(places)
    (u8(copies), u8((less_one + 1) / copies))
  })
})

type Places = Int where 0 <= it < max_lamps

// The build tries every entry, and the proofs rely on that.
type Circuits = List<List<(u8, u8)>> where are_circuits(it)

fn are_circuits(table: [List<(u8, u8)>]) -> Bool {
  table.size == max_lamps and every less_one, row in table {
    row.size == max_lamps
      and every places, entry in row { is_circuit(less_one + 1, places, entry.0, entry.1) }
  }
}

// Laps that each turn a pattern by `places` first bring it back after `laps` of them, and on the
// way they turn it by just the multiples of `copies`.
fn is_circuit(rotations: Lamps, places: Places, copies: Lamps, laps: Lamps) -> Bool {
  copies >= 1
    and laps >= 1
    and rotations % copies == 0
    and turn_after(laps, places, rotations) == 0
    and (every done in 1..laps { turn_after(done, places, rotations) != 0 })
    and every turn in 0..max_lamps {
      (any done in 0..laps { turn_after(done, places, rotations) == turn % rotations })
        == (turn % copies == 0)
    }
}

fn turn_after(laps: Size, places: Places, rotations: Lamps) -> Int { laps * places % rotations }

// Given a start that takes `lead_in` steps to reach one of this cycle's copies, returns a rotation
// that reaches this one. Returns none if the start takes more steps or fewer, or ends elsewhere.
pub fn Cycle.aim(self, ring: Ring, start: Pattern, lead_in: Size) -> Pattern? {
  require start <= ring.all_lit(), @pattern <= ring.all_lit()
  claim if @has_shortest_period(ring) and result is some(aimed) {
    is_rotation(ring, aimed, start) and @is_reached(ring, aimed, lead_in)
  }

  var before = start, entry = start
  for done in 0..lead_in {
    invariant entry == after(ring, start, done) and before == after(ring, start, done - 1)

    (before, entry) = (entry, ring.step(entry))
  }

  // The entry is on a cycle if this one comes to a rotation of it. And the pattern before isn't, if
  // this one comes there from another.
  back = try meeting(ring, @pattern, entry, @period)
  if lead_in > 0 and back.previous == ring.rotate(before, back.lap.places) { return none }

  onward = try meeting(ring, before, @pattern, @period)
  proof if @has_shortest_period(ring) {
    aim_is_right(ring, self, start, lead_in, back.lap, onward.lap)
  }

  ring.rotate(start, (ring.lamps - onward.lap.places) % ring.lamps)
}

// Visits the name of each necklace on the cycle through this name, ending with that one.
pub inline fn each_on_lap(ring: Ring, name: Pattern, visit: fn(Pattern)) {
  var now = name
  loop {
    now = ring.step(now)
    reached = ring.smallest_rotation(now)
    visit(reached)
    if reached == name { return }
  }
}

// A pattern's rotations, to be compared with another all at once.
pub type Rotations {
  pub readonly ring: Ring,
  pub readonly of: Pattern,
  lanes: [Pattern; max_lamps],
}
  claim every k in 0..max_lamps {
    @lanes[k] == @ring.rotate(@of, if k < @ring.lamps { k } else { 0 })
  }

pub inline fn Rotations.new(ring: Ring, of: Pattern) -> Rotations {
  claim result.ring == ring and result.of == of

  // The spare lanes repeat the first, so they're never the first to match.
  var lanes = [of; max_lamps]
  for k in 0..max_lamps {
    lanes[k] = ring.rotate(of, if k < ring.lamps { k } else { 0 })
  }

  Rotations { ring, of, lanes }
}

// Returns the fewest places that give this pattern.
pub inline fn Rotations.find(self, pattern: Pattern) -> Int? {
  claim if result is some(places) {
    0 <= places < @ring.lamps and pattern == @ring.rotate(@of, places)
  } else {
    not is_rotation(@ring, pattern, @of)
  }

  matches = masks.bitmask_x32(k => @lanes[k] == pattern)
  if matches == 0 { none } else { masks.first_set_bit(matches) }
}

// The end of a lap, and the pattern that was a step before it.
data Meeting { lap: Lap, previous: Pattern }

// Takes one step or more from `start`, until it meets a rotation of `target` or has taken `limit`.
simd fn meeting(ring: Ring, start: Pattern, target: Pattern, limit: Int) -> Meeting? {
  require target <= ring.all_lit()
  claim if result is some(met) {
    is_lap(ring, start, target, met.lap) and met.previous == after(ring, start, met.lap.steps - 1)
  }

  rotations = Rotations.new(ring, target)
  var now = start, steps = 0
  while steps < limit {
    invariant steps >= 0 and now == after(ring, start, steps)

    previous = now
    now = ring.step(now)
    steps += 1
    if rotations.find(now) is some(places) {
      return Meeting { lap: Lap { steps, places }, previous }
    }
  }

  none
}

pub spec fn Cycle.is_measured(self, ring: Ring) -> Bool {
  @has_shortest_period(ring) and @has_shortest_beat(ring) and @has_its_copies(ring)
}

// The pattern is back after the period, and no sooner.
pub spec fn Cycle.has_shortest_period(self, ring: Ring) -> Bool {
  @pattern <= ring.all_lit()
    and @period >= 1
    and after(ring, @pattern, @period) == @pattern
    and every steps in 1..@period { after(ring, @pattern, steps) != @pattern }
}

// The pattern is back after the beat, in place or rotated, and no sooner.
pub spec fn Cycle.has_shortest_beat(self, ring: Ring) -> Bool {
  @beat >= 1
    and is_rotation(ring, after(ring, @pattern, @beat), @pattern)
    and every steps in 1..@beat {
      not is_rotation(ring, after(ring, @pattern, steps), @pattern)
    }
}

// Rotating the pattern leads back onto its own cycle just at the multiples of `copies`.
pub spec fn Cycle.has_its_copies(self, ring: Ring) -> Bool {
  @copies >= 1 and ring.lamps % @copies == 0 and every places in 0..ring.lamps {
    @has(ring, ring.rotate(@pattern, places)) == (places % @copies == 0)
  }
}

// The start is on the cycle after the lead-in, and no sooner.
pub spec fn Cycle.is_reached(self, ring: Ring, start: Pattern, lead_in: Int) -> Bool {
  @has(ring, after(ring, start, lead_in))
    and every steps in 0..lead_in { not @has(ring, after(ring, start, steps)) }
}

pub spec fn Cycle.has(self, ring: Ring, pattern: Pattern) -> Bool {
  any steps in 0..@period { after(ring, @pattern, steps) == pattern }
}

pub spec fn is_lap(ring: Ring, start: Pattern, target: Pattern, lap: Lap) -> Bool {
  lap.steps >= 1
    and 0 <= lap.places < ring.lamps
    and after(ring, start, lap.steps) == ring.rotate(target, lap.places)
    and every steps in 1..lap.steps { not is_rotation(ring, after(ring, start, steps), target) }
}
