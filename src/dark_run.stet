// Finds runs of dark lamps anywhere around the ring. A name begins with its longest run, so these
// say much about how small a pattern's name is, for less than it costs to try every rotation.
part proofs/dark_run

import ./drift { Run }
import ./ring { Pattern, Ring, max_lamps }
import ./vector { Vector, lanes }

// The shifts are the rotations that turn runs of three into runs of full length.
pub type DarkRun { pub readonly ring: Ring, pub readonly length: Run, shifts: [Shift; 2] }
  claim @length <= @ring.lamps
  claim @shifts[0].is_by(@ring, min(@length - 3, 3))
    and @shifts[1].is_by(@ring, max(@length - 6, 0))

data Shift { left: Places, right: Places }

type Places = u32 where it < max_lamps

pub fn DarkRun.new(ring: Ring, length: Run) -> DarkRun {
  require length <= ring.lamps
  claim result.ring == ring and result.length == length

  (first, second) = drift.run_shifts(length)
  DarkRun { ring, length, shifts: [Shift.new(ring, first), Shift.new(ring, second)] }
}

// Returns for each pattern the lamps at which such a run begins, going right.
pub inline fn DarkRun.starts(self, patterns: Vector) -> Vector {
  // No run is missed.
  claim every k in 0..lanes {
    if has_dark_run(@ring, patterns[k], @length) { result[k] != 0 }
  }

  var runs: Vector = [0; lanes]
  for k in 0..lanes { runs[k] = runs_of_three(@ring, patterns[k]) }
  for k in 0..lanes { runs[k] = @shifts[0].lengthen(runs[k]) }
  for k in 0..lanes { runs[k] = @shifts[1].lengthen(runs[k]) }
  prove every k in 0..lanes {
    if has_dark_run(@ring, patterns[k], @length) { runs[k] != 0 }
  } by {
    finds_run(self, patterns[k])
  }

  runs
}

// Returns the name of each pattern that has such a run, and for the others a rotation of it. Only
// the rotations that begin with a run are tried.
pub inline fn DarkRun.named(self, patterns: Vector) -> Vector {
  spare = max_lamps - @ring.lamps
  var untried = @starts(patterns), smallest = patterns
  loop {
    for k in 0..lanes {
      // A lane that has tried them all goes on with its last lamp, which does no harm.
      zeros = (untried[k] | 1).leading_zeros()
      rotated = ((patterns[k] <<% zeros) >> spare) | ((patterns[k] >> 1) >> (31 - zeros))
      smallest[k] = min(smallest[k], rotated)
      untried[k] &= u32(0x7fff_ffff) >> zeros
    }

    if vector.lanes_where(k => untried[k] != 0) == 0 { return smallest }
  }
}

fn Shift.new(ring: Ring, places: Int) -> Shift {
  Shift { left: u32(places), right: u32((ring.lamps - places) % ring.lamps) }
}

inline fn runs_of_three(ring: Ring, pattern: Pattern) -> u32 {
  ~(pattern | drift.rotated(ring, pattern, 1) | drift.rotated(ring, pattern, 2)) & ring.all_lit()
}

inline fn Shift.lengthen(self, runs: u32) -> u32 { runs & ((runs <<% @left) | (runs >> @right)) }

// Some rotation of the pattern begins with this many dark lamps.
pub spec fn has_dark_run(ring: Ring, pattern: Pattern, length: Run) -> Bool {
  pattern <= ring.all_lit()
    and length <= ring.lamps
    and any places in 0..ring.lamps { ring.rotate(pattern, places) < 1 << (ring.lamps - length) }
}

spec fn Shift.is_by(self, ring: Ring, places: Int) -> Bool {
  @left == places and @right == if places == 0 { 0 } else { ring.lamps - places }
}
