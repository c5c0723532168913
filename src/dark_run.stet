// Finds runs of dark lamps anywhere around the ring. A name begins with its longest run, so these
// say much about how small a pattern's name is, for less than it costs to try every rotation.
import ./drift { Run }
import ./ring { Pattern, Ring, max_lamps }
import ./vector { Vector, lanes }

// The shifts are the rotations that turn runs of three into runs of full length.
pub type DarkRun { ring: Ring, shifts: [Shift; 2] }

data Shift { left: Places, right: Places }

type Places = u32 where it < max_lamps

pub fn DarkRun.new(ring: Ring, length: Run) -> DarkRun {
  require length <= ring.lamps

  first = min(length - 3, 3)
  DarkRun { ring, shifts: [Shift.new(ring, first), Shift.new(ring, length - 3 - first)] }
}

// Returns for each pattern the lamps at which such a run begins, going right.
pub inline fn DarkRun.starts(self, patterns: Vector) -> Vector {
  var runs: Vector = [0; lanes]
  for k in 0..lanes {
    lit = patterns[k] | drift.rotated(@ring, patterns[k], 1) | drift.rotated(@ring, patterns[k], 2)
    runs[k] = ~lit & @ring.all_lit()
  }

  for shift in @shifts {
    for k in 0..lanes {
      runs[k] &= (runs[k] <<% shift.left) | (runs[k] >> shift.right)
    }
  }

  runs
}

// Returns the name of each pattern that has such a run, and for the others a rotation of it. Only
// the rotations that begin with a run are tried.
pub inline fn DarkRun.named(self, patterns: Vector) -> Vector {
  spare = max_lamps - @ring.lamps
  var untried = @starts(patterns), smallest = patterns
  loop {
    for k in 0..lanes {
      // A lane that has tried them all goes on with its last lamp, which does no harm.
      zeros = (untried[k] | 1).leading_zeros()
      rotated = ((patterns[k] <<% zeros) >> spare) | ((patterns[k] >> 1) >> (31 - zeros))
      smallest[k] = min(smallest[k], rotated)
      untried[k] &= u32(0x7fff_ffff) >> zeros
    }

    if vector.lanes_where(k => untried[k] != 0) == 0 { return smallest }
  }
}

fn Shift.new(ring: Ring, places: Int) -> Shift {
  Shift { left: u32(places), right: u32((ring.lamps - places) % ring.lamps) }
}
