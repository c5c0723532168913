// Why walks make legs, and legs make laps. None of this runs.
part of legs

import ../symmetry { is_rotation, turned }

// The start has drifted to this pattern in so many steps, and passed no waypoint in between.
spec fn is_walked(stations: Stations, start: Pattern, steps: Int, pattern: Pattern) -> Bool {
  opaque
  if start > stations.ring.all_lit() { return true }
  steps >= 0
    and pattern == drifted(stations.ring, start, steps)
    and passes_no_waypoint(stations.ring, stations.waypoint_limit, start, steps)
}

// The same, and it isn't at one now, unless it has only just set out.
spec fn is_walking(stations: Stations, start: Pattern, steps: Int, pattern: Pattern) -> Bool {
  opaque
  if start > stations.ring.all_lit() { return true }
  steps >= 0
    and pattern == drifted(stations.ring, start, steps)
    and passes_no_waypoint(stations.ring, stations.waypoint_limit, start, steps + 1)
}

proof fn sets_out(stations: Stations, start: Pattern) {
  claim is_walked(stations, start, 0, start) and is_walking(stations, start, 0, start)

  prove if start <= stations.ring.all_lit() { stations.ring.rotate(start, 0) == start }
}

proof fn walks_on(stations: Stations, start: Pattern, steps: Int, before: Pattern, now: Pattern) {
  spec ring = stations.ring

  require is_walking(stations, start, steps, before),
    now == drifted(ring, before & ring.all_lit(), 1)

  claim is_walked(stations, start, steps + 1, now)
  claim is_waypoint(ring, stations.waypoint_limit, now)
    or is_walking(stations, start, steps + 1, now)

  if start <= ring.all_lit() {
    prove before & ring.all_lit() == before
    symmetry.rotation_keeps_fate(ring, after(ring, start, steps), steps % ring.lamps, 1)
    symmetry.turns_add(ring, after(ring, start, steps + 1), steps, 1)
    prove now == drifted(ring, start, steps + 1)
    stays_waypoint(
      ring,
      stations.waypoint_limit,
      after(ring, start, steps + 1),
      (steps + 1) % ring.lamps,
    )
  }
}

proof fn stays_waypoint(ring: Ring, limit: Pattern, pattern: Pattern, places: Int) {
  require pattern <= ring.all_lit(), 0 <= places < ring.lamps
  claim if is_waypoint(ring, limit, pattern) {
    is_waypoint(ring, limit, ring.rotate(pattern, places))
  }

  prove every turn in 0..ring.lamps {
    if ring.rotate(pattern, turn) < limit { is_waypoint(ring, limit, ring.rotate(pattern, places)) }
  } by {
    symmetry.rotations_add(ring, pattern, places, symmetry.wrap(ring, turn - places))
  }
}

proof fn walk_is_leg(
  stations: Stations,
  names: [Pattern],
  start: Pattern,
  link: Id,
  steps: Int,
  turn: Int,
  places: Int,
) {
  spec ring = stations.ring

  require link < names.size, names[link] <= ring.all_lit(), steps >= 1, 0 <= turn < ring.lamps
  require is_walked(stations, start, steps, ring.rotate(names[link], turn))
  require places == (turn - steps).floor_mod(ring.lamps)

  claim is_leg(ring, stations.waypoint_limit, names, start, link, steps, places)

  if start <= ring.all_lit() {
    prove places == symmetry.wrap(ring, turn - steps % ring.lamps)
    symmetry.rotations_meet(ring, after(ring, start, steps), steps % ring.lamps, names[link], turn)
  }
}

// After so many steps the name is at this station, rotated, and has met none of its own rotations.
spec fn is_on_lap(ring: Ring, name: Pattern, steps: Int, places: Int, station: Pattern) -> Bool {
  steps >= 0
    and places >= 0
    and station <= ring.all_lit()
    and after(ring, name, steps) == turned(ring, station, places)
    and (steps == 0 or not is_rotation(ring, station, name))
    and every done in 1..steps { not is_rotation(ring, after(ring, name, done), name) }
}

proof fn lap_begins(ring: Ring, name: Pattern) {
  require name <= ring.all_lit()
  claim is_on_lap(ring, name, 0, 0, name)

  prove ring.rotate(name, 0) == name
}

// The rotations of a waypoint are waypoints too, so a leg passes none of them.
proof fn lap_goes_on(
  ring: Ring,
  limit: Pattern,
  names: [Pattern],
  name: Pattern,
  steps: Int,
  places: Int,
  station: Pattern,
  link: Id,
  more_steps: Int,
  more_places: Int,
) {
  require name < limit, name <= ring.all_lit(), is_on_lap(ring, name, steps, places, station)
  require is_leg(ring, limit, names, station, link, more_steps, more_places)
  claim link < names.size and names[link] <= ring.all_lit() and more_steps >= 1
  claim after(ring, name, steps + more_steps) == turned(ring, names[link], places + more_places)
  claim every done in 1..steps + more_steps { not is_rotation(ring, after(ring, name, done), name) }

  turn = places % ring.lamps
  symmetry.steps_add(ring, name, steps, more_steps)
  symmetry.rotation_keeps_fate(ring, station, turn, more_steps)
  symmetry.turns_add(ring, names[link], more_places, places)
  prove every done in max(steps, 1)..steps + more_steps {
    not is_rotation(ring, after(ring, name, done), name)
  } by {
    now = after(ring, station, done - steps)
    symmetry.steps_add(ring, name, steps, done - steps)
    rotation_of_waypoint(ring, limit, name, now, turn)
  }
}

proof fn rotation_of_waypoint(
  ring: Ring,
  limit: Pattern,
  name: Pattern,
  pattern: Pattern,
  places: Int,
) {
  require name < limit, name <= ring.all_lit(), pattern <= ring.all_lit(), 0 <= places < ring.lamps
  claim if is_rotation(ring, ring.rotate(pattern, places), name) {
    is_rotation(ring, pattern, name) and is_waypoint(ring, limit, pattern)
  }

  prove every turn in 0..ring.lamps {
    if ring.rotate(pattern, places) == ring.rotate(name, turn) {
      is_rotation(ring, pattern, name) and is_waypoint(ring, limit, pattern)
    }
  } by {
    symmetry.rotations_meet(ring, pattern, places, name, turn)
    symmetry.rotations_meet(ring, name, turn, pattern, places)
  }
}
