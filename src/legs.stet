// Walks the chains from each station up to the next, many at a time.
import parallel
import ./batch { Batch }
import ./census { Census }
import ./drift { drifted }
import ./name_set { Id, Numbered }
import ./ring { Pattern, Ring }
import ./stations { Stations, is_waypoint, junctions_among }
import ./symmetry { after }
import ./vector { Mask, Vector, lanes }

const legs_in_part = 1 << 12

// The chain from each station up to the next, which it meets rotated by some places.
pub data Legs { links: List<Id>, steps: List<u32>, places: List<u8> }

pub fn Legs.follow(
  census: Census,
  stations: Stations,
  take numbered: Numbered,
  names: [Pattern],
) -> Legs {
  count = names.size
  var links = List.filled(count, Id(0))
  var steps = List.filled(count, u32(0))
  var places = List.filled(count, u8(0))
  parallel.each_index(count.ceil_div(legs_in_part), part => {
    edit some_steps = steps.chunk_up_to(part, legs_in_part)
    arrivals =
      Batch.of(walk(census, stations, names.chunk_up_to(part, legs_in_part), edit some_steps))
    var next = copy arrivals
    next.replace_with_names(census.ring)

    // Each step of the walk drifted by a place.
    turned = next.places_to(census.ring, arrivals)
    for at, edit net in places.chunk_up_to(part, legs_in_part) {
      net = u8((Int(turned.items()[at]) - some_steps[at]).floor_mod(census.ring.lamps))
    }

    numbered.replace_with_ids(edit next)
    links.chunk_up_to(part, legs_in_part).copy_from(next.items())
  })

  Legs { links, steps, places }
}

// Drifts from each of these stations to the next. Returns the patterns that it arrives at, and
// fills in how many steps that took. A lane that arrives takes on another station.
simd fn walk(
  census: Census,
  stations: Stations,
  starts: [Pattern],
  edit steps: [u32],
) -> List<Pattern> {
  require steps.size == starts.size
  claim result.size == starts.size
  claim every at, start in starts { is_walked(stations, start, steps[at], result[at]) }

  ring = stations.ring
  var arrivals = copy starts
  steps.fill(0)
  var patterns: Vector = [0; lanes], owners = [0; lanes], departures = [0; lanes]
  for k, start in starts.first_items(lanes) {
    invariant every j in 0..k { patterns[j] == starts[j] and owners[j] == j }

    (patterns[k], owners[k]) = (start, k)
  }

  prove every start in starts { is_walked(stations, start, 0, start) } by {
    sets_out(stations, start)
  }

  var busy = vector.first_lanes(starts.size), next = lanes, clock = 0
  prove every k in 0..lanes {
    if has_bit32(busy, k) { k < starts.size }
  }

  while busy != 0 {
    invariant arrivals.size == starts.size and next >= 0
    invariant every at, start in starts { is_walked(stations, start, steps[at], arrivals[at]) }
    invariant every k in 0..lanes {
      if has_bit32(busy, k) {
        0 <= owners[k] < starts.size
          and is_walking(stations, starts[owners[k]], clock - departures[k], patterns[k])
      }
    }

    var now: Vector = [0; lanes], waypoints: Mask = 0, suspects: Mask = 0
    for k in 0..lanes { now[k] = patterns[k] }
    loop {
      invariant every k in 0..lanes {
        if has_bit32(busy, k) {
          is_walking(stations, starts[owners[k]], clock - departures[k], now[k])
        }
      }

      spec before = now
      now = drift.stepped(ring, now)
      clock += 1
      (waypoints, suspects) = (busy & stations.waypoints(now), busy & stations.suspects(now))
      prove every k in 0..lanes {
        if has_bit32(busy, k) {
          is_walked(stations, starts[owners[k]], clock - departures[k], now[k])
            and (has_bit32(waypoints, k)
              or is_walking(stations, starts[owners[k]], clock - departures[k], now[k]))
        }
      } by {
        walks_on(stations, starts[owners[k]], clock - 1 - departures[k], before[k], now[k])
      }

      if waypoints | suspects != 0 { break }
    }

    for k in 0..lanes { patterns[k] = now[k] }
    var arrived = busy & (waypoints | junctions_among(census.ancestry, patterns, suspects))
    while arrived != 0 {
      invariant arrivals.size == starts.size and next >= 0
      invariant every at, start in starts { is_walked(stations, start, steps[at], arrivals[at]) }
      invariant every k in 0..lanes {
        if has_bit32(arrived, k) { has_bit32(busy, k) }
      }

      invariant every k in 0..lanes {
        if has_bit32(busy, k) {
          0 <= owners[k] < starts.size
            and is_walked(stations, starts[owners[k]], clock - departures[k], patterns[k])
            and (has_bit32(arrived, k)
              or is_walking(stations, starts[owners[k]], clock - departures[k], patterns[k]))
        }
      }

      k = vector.take_first(edit arrived)
      (arrivals[owners[k]], steps[owners[k]]) = (patterns[k], u32(clock - departures[k]))
      if next < starts.size {
        proof sets_out(stations, starts[next])
        (patterns[k], owners[k], departures[k]) = (starts[next], next, clock)
        next += 1
      } else {
        busy = vector.without(busy, k)
      }
    }
  }

  arrivals
}

// The start has drifted to this pattern in so many steps, and passed no waypoint in between.
spec fn is_walked(stations: Stations, start: Pattern, steps: Int, pattern: Pattern) -> Bool {
  opaque
  if start > stations.ring.all_lit() { return true }
  steps >= 0
    and pattern == drifted(stations.ring, start, steps)
    and passes_no_waypoint(stations.ring, stations.waypoint_limit, start, steps)
}

// The same, and it isn't at one now, unless it has only just set out.
spec fn is_walking(stations: Stations, start: Pattern, steps: Int, pattern: Pattern) -> Bool {
  opaque
  if start > stations.ring.all_lit() { return true }
  steps >= 0
    and pattern == drifted(stations.ring, start, steps)
    and passes_no_waypoint(stations.ring, stations.waypoint_limit, start, steps + 1)
}

spec fn passes_no_waypoint(ring: Ring, limit: Pattern, start: Pattern, steps: Int) -> Bool {
  every done in 1..steps { not is_waypoint(ring, limit, after(ring, start, done)) }
}

proof fn sets_out(stations: Stations, start: Pattern) {
  claim is_walked(stations, start, 0, start) and is_walking(stations, start, 0, start)

  prove if start <= stations.ring.all_lit() { stations.ring.rotate(start, 0) == start }
}

proof fn walks_on(stations: Stations, start: Pattern, steps: Int, before: Pattern, now: Pattern) {
  spec ring = stations.ring

  require is_walking(stations, start, steps, before),
    now == drifted(ring, before & ring.all_lit(), 1)

  claim is_walked(stations, start, steps + 1, now)
  claim is_waypoint(ring, stations.waypoint_limit, now)
    or is_walking(stations, start, steps + 1, now)

  if start <= ring.all_lit() {
    prove before & ring.all_lit() == before
    symmetry.rotation_keeps_fate(ring, after(ring, start, steps), steps % ring.lamps, 1)
    symmetry.turns_add(ring, after(ring, start, steps + 1), steps, 1)
    prove now == drifted(ring, start, steps + 1)
    stays_waypoint(
      ring,
      stations.waypoint_limit,
      after(ring, start, steps + 1),
      (steps + 1) % ring.lamps,
    )
  }
}

proof fn stays_waypoint(ring: Ring, limit: Pattern, pattern: Pattern, places: Int) {
  require pattern <= ring.all_lit(), 0 <= places < ring.lamps
  claim if is_waypoint(ring, limit, pattern) {
    is_waypoint(ring, limit, ring.rotate(pattern, places))
  }

  prove every turn in 0..ring.lamps {
    if ring.rotate(pattern, turn) < limit { is_waypoint(ring, limit, ring.rotate(pattern, places)) }
  } by {
    symmetry.rotations_add(ring, pattern, places, symmetry.wrap(ring, turn - places))
  }
}
