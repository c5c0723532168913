// Finds the strays, which are the cycles that have no station, without marking anything.
//
// A cycle is counted at its smallest necklace. So each necklace is followed until it comes back, or
// else meets a smaller one or a junction, which for most is within a few steps.
import ./batch { Batch }
import ./census { Census }
import ./cycle { Cycle, Lap }
import ./dark_run { DarkRun }
import ./drift
import ./ring { Pattern, Ring }
import ./stations { Stations, junctions_among }
import ./vector { Mask, Vector, lanes }

// Necklaces that are being followed, and where each has got to.
data Walkers { names: Batch, patterns: Batch }

// Cycles that are alike but for their smallest patterns, which are in order. `first` has the first.
pub data Series { first: Cycle, patterns: List<Pattern> }

// Returns the strays whose smallest patterns are in this part.
pub fn series_in(census: Census, stations: Stations, part: Size) -> List<Series> {
  ring = census.ring
  limit = stations.waypoint_limit
  var found = List<Series>()
  follow(census, stations, sift(ring, census.names.asymmetric_in(part, limit)), (home, steps) => {
    add_series(ring, home, steps, edit found)
  })

  symmetric = census.names.symmetric_in(part).filter(name => name >= limit)
  follow(census, stations, Batch.of(symmetric), (home, _) => {
    for name in home.names.items() {
      found.push(Series { first: Cycle.through(ring, name), patterns: [name] })
    }
  })

  found
}

// Returns the same one by one, in the order of their smallest patterns.
pub fn cycles_in(census: Census, stations: Stations, part: Size) -> List<Cycle> {
  series_in(census, stations, part)
    .flat_map(series => series.patterns.map(pattern => Cycle { ..series.first, pattern }))
    .sorted_by(cycle => cycle.pattern)
}

// Drops most of the names that lead to a smaller one, by looking only for a longer run of dark
// lamps than any of them has. The names are in order, and none is a waypoint.
simd fn sift(ring: Ring, take names: Batch) -> Batch {
  smallest = names.items().first() else return names
  length = max(ring.lamps - smallest.bit_width() + 1, 3)
  var walkers = Walkers.new(names), steps = 3, total = 0
  loop {
    before = walkers.names.size
    walkers.retain((_, edit now, in_use) => in_use & drift.avoid_run(ring, edit now, steps, length))

    // Among random patterns, such a run would turn up about twenty times as often as this. If it
    // doesn't, those that are left are going around short cycles.
    if (before - walkers.names.size) << (length + 1) <= before * steps { return take walkers.names }
    total += steps
    steps = max(steps, total / 4)
  }
}

// Follows the names, and after each step visits those that have just come home.
inline fn follow(census: Census, stations: Stations, take names: Batch, visit: fn(Walkers, Int)) {
  var home = Walkers { names: Batch.with_room(names.size), patterns: Batch.with_room(names.size) }

  // A name that's no larger than one of these begins with at least as many dark lamps as the
  // largest.
  dark = census.ring.lamps - (names.items().last() else return).bit_width()
  run: DarkRun? = if dark >= 3 { DarkRun.new(census.ring, dark) } else { none }
  var walkers = Walkers.new(names), steps = 0
  while walkers.names.size > 0 {
    steps += 1
    walkers.step(census, stations, run, edit home)
    if home.names.size > 0 { visit(home, steps) }
  }
}

// Keeps those that may yet be the smallest on a stray, and puts those that are in `home`.
simd fn Walkers.step(
  edit self,
  census: Census,
  stations: Stations,
  run: DarkRun?,
  edit home: Walkers,
) {
  ring = census.ring
  home.names.rewind()
  home.patterns.rewind()
  @retain((names, edit now, in_use) => {
    now = vector.stepped(ring, now, 1)
    var clear = in_use
    suspects = in_use & stations.suspects(now)
    if suspects != 0 {
      clear &= ~junctions_among(census.ancestry, copy now, suspects)
    }

    reached = if run is some(dark_run) { dark_run.named(now) } else { vector.named(ring, now) }
    home.add(names, now, clear & vector.lanes_where(k => reached[k] == names[k]))
    clear & vector.lanes_where(k => reached[k] > names[k])
  })
}

// Sorts asymmetric necklaces whose laps are this long into series, by how their laps turn them.
simd fn add_series(ring: Ring, home: Walkers, steps: Int, edit found: List<Series>) {
  places = home.names.places_to(ring, home.patterns)
  var unsorted: u32 = 0
  for turn in places.items() { unsorted |= u32(1) << turn }
  while unsorted != 0 {
    cycle = Cycle.of_lap(0, ring.lamps, Lap { steps, places: unsorted.trailing_zeros() })
    var alike: u32 = 0
    vector.each_lane(unsorted, turn => {
      alike |= u32(Cycle.of_lap(0, ring.lamps, Lap { steps, places: turn }) == cycle) << turn
    })

    unsorted ^= alike
    var names = Batch.with_room(places.size)
    for at in 0..places.size by lanes {
      turns = places.vector(at)
      names.add(
        home.names.vector(at),
        places.in_use(at) & vector.lanes_where(k => (alike >> turns[k]) & 1 != 0),
      )
    }

    found.push(Series {
      first: Cycle { ..cycle, pattern: names.items()[0] },
      patterns: copy names.items(),
    })
  }
}

fn Walkers.new(take names: Batch) -> Walkers {
  Walkers { patterns: Batch.of(names.items()), names }
}

inline fn Walkers.add(edit self, names: Vector, patterns: Vector, chosen: Mask) {
  @names.add(names, chosen)
  @patterns.add(patterns, chosen)
}

// Keeps the lanes that `advance` returns. It's given their names, patterns and the lanes in use.
inline fn Walkers.retain(edit self, advance: fn(Vector, edit Vector, Mask) -> Mask) {
  count = @names.rewind()
  @patterns.rewind()
  for at in 0..count by lanes {
    var patterns = @patterns.vector(at)
    names = @names.vector(at)
    kept = advance(names, edit patterns, vector.first_lanes(count - at))
    @add(names, patterns, kept)
  }
}
