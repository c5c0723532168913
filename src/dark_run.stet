// Tests for a run of dark lamps anywhere around the ring. A name begins with its longest run, so
// this says roughly how small a pattern's name is, for much less than it costs to work that out.
import ./ring { Pattern, Ring }
import ./vector { Vector, lanes }

const stages = 4

pub type Length = Int where 1 <= it <= 1 << stages

// Each stage rotates the runs that have been found so far, to make them up to twice as long.
pub type DarkRun { all_lit: Pattern, lefts: [Shift; stages], rights: [Shift; stages] }

type Shift = u32 where it < 32

pub fn DarkRun.new(ring: Ring, length: Length) -> DarkRun {
  require length <= ring.lamps

  var run = DarkRun { all_lit: ring.all_lit(), lefts: [0; stages], rights: [0; stages] }, found = 1
  for stage in 0..stages {
    places = min(found, length - found)
    run.lefts[stage] = u32(places)
    run.rights[stage] = u32((ring.lamps - places) % ring.lamps)
    found += places
  }

  run
}

// Returns a word that's not 0 in each lane whose pattern has such a run.
pub inline fn DarkRun.find(self, patterns: Vector) -> Vector {
  var runs: Vector = [0; lanes]
  for k in 0..lanes { runs[k] = patterns[k] ^ @all_lit }
  for stage in 0..stages {
    for k in 0..lanes {
      runs[k] &= (runs[k] <<% @lefts[stage]) | (runs[k] >> @rights[stage])
    }
  }

  runs
}
