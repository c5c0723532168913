// Finds the strays, which are the cycles that have no station, without marking anything.
//
// A cycle is counted at its smallest necklace. So each necklace is followed until it comes back, or
// else meets a smaller one or a junction, which for most is within a few steps.
import ./batch { Batch }
import ./census { Census }
import ./cycle { Cycle, Lap }
import ./ring { Pattern, Ring }
import ./stations { Stations, junctions_among }
import ./vector { Mask, Vector, lanes }
import ./drift

// Necklaces that are being followed, and where each has got to.
data Walkers { names: Batch, patterns: Batch }

// Returns the strays whose smallest patterns are in this part, in no particular order.
pub fn cycles_in(census: Census, stations: Stations, part: Size) -> List<Cycle> {
  ring = census.ring
  limit = stations.waypoint_limit
  var cycles = List<Cycle>()
  follow(census, stations, sift(ring, census.names.asymmetric_in(part, limit)), edit cycles)

  // That took every necklace to have as many rotations as there are lamps.
  symmetric = census.names.symmetric_in(part).filter(name => name >= limit)
  var others = List<Cycle>()
  follow(census, stations, Batch.of(symmetric), edit others)
  for other in others { cycles.push(Cycle.through(ring, other.pattern)) }
  cycles
}

// Drops most of the names that lead to a smaller one, by looking only for a longer run of dark
// lamps than any of them has. The names are in order, and none is a waypoint.
simd fn sift(ring: Ring, take names: Batch) -> Batch {
  smallest = names.items().first() else return names
  length = max(ring.lamps - smallest.bit_width() + 1, 3)
  var walkers = Walkers.new(names), steps = 2, total = 0
  loop {
    before = walkers.names.size
    walkers.retain((_, edit now, in_use) => in_use & drift.avoid_run(ring, edit now, steps, length))

    // Among random patterns, such a run would turn up about ten times as often as this. If it
    // doesn't, those that are left are going around short cycles.
    if (before - walkers.names.size) << length <= before * steps { return take walkers.names }
    total += steps
    steps = max(steps, total / 4)
  }
}

// Adds the cycles on which these names are the smallest, and which have no junction.
simd fn follow(census: Census, stations: Stations, take names: Batch, edit cycles: List<Cycle>) {
  ring = census.ring
  var home = Walkers.new(names), walkers = Walkers.new(names), steps = 0
  while walkers.names.size > 0 {
    steps += 1
    home.names.rewind()
    home.patterns.rewind()
    walkers.retain((starts, edit now, in_use) => {
      now = vector.stepped(ring, now, 1)
      reached = vector.named(ring, now)
      var clear = in_use
      suspects = in_use & stations.suspects(now)
      if suspects != 0 {
        clear &= ~junctions_among(census.ancestry, copy now, suspects)
      }

      home.add(starts, now, clear & vector.lanes_where(k => reached[k] == starts[k]))
      clear & vector.lanes_where(k => reached[k] > starts[k])
    })

    for at in 0..home.names.size by lanes {
      starts = home.names.vector(at)
      places = vector.places_between(ring, starts, home.patterns.vector(at))
      for k in 0..min(lanes, home.names.size - at) {
        cycles.push(Cycle.of_lap(starts[k], ring.lamps, Lap { steps, places: places[k] }))
      }
    }
  }
}

fn Walkers.new(take names: Batch) -> Walkers { Walkers { patterns: copy names, names } }

inline fn Walkers.add(edit self, names: Vector, patterns: Vector, chosen: Mask) {
  @names.add(names, chosen)
  @patterns.add(patterns, chosen)
}

// Keeps the lanes that `advance` returns. It's given their names, patterns and the lanes in use.
inline fn Walkers.retain(edit self, advance: fn(Vector, edit Vector, Mask) -> Mask) {
  count = @names.rewind()
  @patterns.rewind()
  for at in 0..count by lanes {
    var patterns = @patterns.vector(at)
    names = @names.vector(at)
    kept = advance(names, edit patterns, vector.first_lanes(count - at))
    @add(names, patterns, kept)
  }
}
