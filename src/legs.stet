// Walks the chains from each station up to the next, many at a time.
part proofs/legs

import parallel
import ./batch { Batch }
import ./census { Census }
import ./cycle { Cycle, Lap, Rotations }
import ./drift { drifted }
import ./name_set { Id, Numbered }
import ./ring { Pattern, Ring }
import ./stations { Stations, is_waypoint, junctions_among }
import ./symmetry { after }
import ./vector { Mask, Vector, lanes }

const legs_in_part = 1 << 12

// The chain from each station up to the next, which it meets rotated by some places.
pub type Legs {
  pub readonly ring: Ring,
  waypoint_limit: Pattern,
  pub readonly names: List<Pattern>,
  pub readonly links: List<Id>,
  pub readonly steps: List<u32>,
  places: List<u8>,
}
  claim @links.size == @names.size and @steps.size == @names.size and @places.size == @names.size
  claim every id, name in @names {
    is_leg(@ring, @waypoint_limit, @names, name, @links[id], @steps[id], @places[id])
  }

// `names` are the stations, in the order of their ids.
pub fn Legs.follow(
  census: Census,
  stations: Stations,
  take numbered: Numbered,
  take names: List<Pattern>,
) -> Legs {
  claim result.ring == stations.ring

  count = names.size
  var links = List.filled(count, Id(0))
  var steps = List.filled(count, u32(0))
  var places = List.filled(count, u8(0))
  parallel.each_index(count.ceil_div(legs_in_part), part => {
    invariant every id in 0..min(part * legs_in_part, count) {
      is_leg(
        stations.ring,
        stations.waypoint_limit,
        names,
        names[id],
        links[id],
        steps[id],
        places[id],
      )
    }

    starts = names.chunk_up_to(part, legs_in_part)
    edit some_steps = steps.chunk_up_to(part, legs_in_part)
    arrivals = walk(census, stations, starts, edit some_steps)
    edit some_links = links.chunk_up_to(part, legs_in_part)
    edit some_places = places.chunk_up_to(part, legs_in_part)
    link(stations, numbered, names, starts, some_steps, arrivals, edit some_links, edit some_places)
  })

  Legs { ring: stations.ring, waypoint_limit: stations.waypoint_limit, names, links, steps, places }
}

// Measures the cycle through a waypoint, a leg at a time. The waypoint has to be on a cycle.
pub simd fn Legs.cycle_through(self, waypoint: Id) -> Cycle {
  claim result.pattern == @names[waypoint] and result.is_measured(@ring)

  (ring, name) = (@ring, @names[waypoint])
  if name >= @waypoint_limit or name > ring.all_lit() { panic("the station is a waypoint") }
  rotations = Rotations.new(ring, name)
  var id = waypoint, steps = 0, places = 0
  proof lap_begins(ring, name)
  for _ in @names {
    // The legs so far lead to this station, and none has met a rotation of the waypoint.
    invariant id < @names.size and is_on_lap(ring, name, steps, places, @names[id])

    proof lap_goes_on(
      ring,
      @waypoint_limit,
      @names,
      name,
      steps,
      places,
      @names[id],
      @links[id],
      @steps[id],
      @places[id],
    )
    (id, steps, places) = (@links[id], steps + @steps[id], places + @places[id])
    if rotations.find(@names[id]) is some(turn) {
      lap = Lap { steps, places: (turn + places) % ring.lamps }
      proof symmetry.turns_add(ring, name, turn, places)
      return Cycle.after_lap(ring, name, lap)
    }
  }

  panic("the waypoint is on a cycle")
}

// Finds the station that each walk arrived at, and how it's rotated. The vector code that names and
// numbers them isn't proved, so each answer is checked.
fn link(
  stations: Stations,
  numbered: Numbered,
  names: [Pattern],
  starts: [Pattern],
  steps: [u32],
  arrivals: [Pattern],
  edit links: [Id],
  edit places: [u8],
) {
  require steps.size == starts.size,
    arrivals.size == starts.size,
    links.size == starts.size,
    places.size == starts.size
  proved require every at, start in starts { is_walked(stations, start, steps[at], arrivals[at]) }
  claim every at, start in starts {
    is_leg(stations.ring, stations.waypoint_limit, names, start, links[at], steps[at], places[at])
  }

  ring = stations.ring
  var next = Batch.of(arrivals)
  next.replace_with_names(ring)
  turns = next.places_to(ring, Batch.of(arrivals))
  numbered.replace_with_ids(edit next)
  for at, id in next.items() { links[at] = id }
  for at, arrival in arrivals {
    invariant every done in 0..at {
      is_leg(
        ring,
        stations.waypoint_limit,
        names,
        starts[done],
        links[done],
        steps[done],
        places[done],
      )
    }

    (name, turn) = (names[links[at]], Int(turns.items()[at]))
    if steps[at] == 0 or name > ring.all_lit() or ring.rotate(name, turn) != arrival {
      panic("a leg ends at the station that it's linked to")
    }

    // Each step of the walk drifted by a place.
    places[at] = u8((turn - steps[at]).floor_mod(ring.lamps))
    proof walk_is_leg(stations, names, starts[at], links[at], steps[at], turn, places[at])
  }
}

// Drifts from each of these stations to the next. Returns the patterns that it arrives at, and
// fills in how many steps that took. A lane that arrives takes on another station.
simd fn walk(
  census: Census,
  stations: Stations,
  starts: [Pattern],
  edit steps: [u32],
) -> List<Pattern> {
  require steps.size == starts.size
  claim result.size == starts.size
  claim every at, start in starts { is_walked(stations, start, steps[at], result[at]) }

  ring = stations.ring
  var arrivals = copy starts

  // Until it arrives, each start counts as having walked no steps.
  steps.fill(0)
  var patterns: Vector = [0; lanes], owners = [0; lanes], departures = [0; lanes]
  for k, start in starts.first_items(lanes) { (patterns[k], owners[k]) = (start, k) }

  prove every start in starts { is_walked(stations, start, 0, start) } by {
    sets_out(stations, start)
  }

  var busy = vector.first_lanes(starts.size), next = lanes, clock = 0

  while busy != 0 {
    // What's been written down is right, and each busy lane is on its way from its station.
    invariant every at, start in starts { is_walked(stations, start, steps[at], arrivals[at]) }
    invariant every k in 0..lanes {
      if has_bit32(busy, k) {
        0 <= owners[k] < starts.size
          and is_walking(stations, starts[owners[k]], clock - departures[k], patterns[k])
      }
    }

    // For speed, the steps work on a copy that's made, and put back, lane by lane. `patterns` is
    // indexed by data, so it lives in memory, and stepping it in place or assigning it whole costs
    // extra trips through the stack at every stop.
    var now: Vector = [0; lanes], waypoints: Mask = 0, suspects: Mask = 0
    for k in 0..lanes { now[k] = patterns[k] }
    loop {
      invariant every k in 0..lanes {
        if has_bit32(busy, k) {
          is_walking(stations, starts[owners[k]], clock - departures[k], now[k])
        }
      }

      spec before = now
      now = drift.stepped(ring, now)
      clock += 1
      (waypoints, suspects) = (busy & stations.waypoints(now), busy & stations.suspects(now))
      prove every k in 0..lanes {
        if has_bit32(busy, k) {
          is_walked(stations, starts[owners[k]], clock - departures[k], now[k])
            and (has_bit32(waypoints, k)
              or is_walking(stations, starts[owners[k]], clock - departures[k], now[k]))
        }
      } by {
        walks_on(stations, starts[owners[k]], clock - 1 - departures[k], before[k], now[k])
      }

      if waypoints | suspects != 0 { break }
    }

    for k in 0..lanes { patterns[k] = now[k] }
    var arrived = busy & (waypoints | junctions_among(census.ancestry, patterns, suspects))
    while arrived != 0 {
      invariant every k in 0..lanes {
        if has_bit32(arrived, k) { has_bit32(busy, k) }
      }

      invariant every k in 0..lanes {
        if has_bit32(busy, k) {
          0 <= owners[k] < starts.size
            and is_walked(stations, starts[owners[k]], clock - departures[k], patterns[k])
            and (has_bit32(arrived, k)
              or is_walking(stations, starts[owners[k]], clock - departures[k], patterns[k]))
        }
      }

      k = vector.take_first(edit arrived)
      (arrivals[owners[k]], steps[owners[k]]) = (patterns[k], u32(clock - departures[k]))
      if next < starts.size {
        (patterns[k], owners[k], departures[k]) = (starts[next], next, clock)
        next += 1
      } else {
        busy = vector.without(busy, k)
      }
    }
  }

  arrivals
}

// After so many steps the start is at the linked station, rotated, and has passed no waypoint.
spec fn is_leg(
  ring: Ring,
  limit: Pattern,
  names: [Pattern],
  start: Pattern,
  link: Id,
  steps: Int,
  places: Int,
) -> Bool {
  opaque
  link < names.size
    and names[link] <= ring.all_lit()
    and steps >= 1
    and 0 <= places < ring.lamps
    and if start <= ring.all_lit() {
      after(ring, start, steps) == ring.rotate(names[link], places)
        and passes_no_waypoint(ring, limit, start, steps)
    }
}

spec fn passes_no_waypoint(ring: Ring, limit: Pattern, start: Pattern, steps: Int) -> Bool {
  every done in 1..steps { not is_waypoint(ring, limit, after(ring, start, done)) }
}
