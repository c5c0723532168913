// Walks the chains from each station up to the next, many at a time.
import parallel
import ./batch { Batch }
import ./census { Census }
import ./drift
import ./name_set { Id, Numbered }
import ./ring { Pattern }
import ./stations { Stations, junctions_among }
import ./vector { Mask, Vector, lanes }

const legs_in_part = 1 << 12

// The chain from each station up to the next, which it meets rotated by some places.
pub data Legs { links: List<Id>, steps: List<u32>, places: List<u8> }

pub fn Legs.follow(
  census: Census,
  stations: Stations,
  take numbered: Numbered,
  names: [Pattern],
) -> Legs {
  count = names.size
  var links = List.filled(count, Id(0))
  var steps = List.filled(count, u32(0))
  var places = List.filled(count, u8(0))
  parallel.each_index(count.ceil_div(legs_in_part), part => {
    edit some_steps = steps.chunk_up_to(part, legs_in_part)
    arrivals = walk(census, stations, names.chunk_up_to(part, legs_in_part), edit some_steps)
    var next = copy arrivals
    next.replace_with_names(census.ring)

    // Each step of the walk drifted by a place.
    turned = next.places_to(census.ring, arrivals)
    for at, edit net in places.chunk_up_to(part, legs_in_part) {
      net = u8((Int(turned.items()[at]) - some_steps[at]).floor_mod(census.ring.lamps))
    }

    numbered.replace_with_ids(edit next)
    links.chunk_up_to(part, legs_in_part).copy_from(next.items())
  })

  Legs { links, steps, places }
}

// Drifts from each of these stations to the next. Returns the patterns that it arrives at, and
// fills in how many steps that took. A lane that arrives takes on another station.
simd fn walk(census: Census, stations: Stations, starts: [Pattern], edit steps: [u32]) -> Batch {
  require steps.size == starts.size

  ring = census.ring
  var arrivals = copy starts
  var patterns: Vector = [0; lanes], owners = [0; lanes], departures = [0; lanes]
  for k, start in starts.first_items(lanes) { (patterns[k], owners[k]) = (start, k) }

  var busy = vector.first_lanes(starts.size), next = lanes, clock = 0
  while busy != 0 {
    var now: Vector = [0; lanes], waypoints: Mask = 0, suspects: Mask = 0
    for k in 0..lanes { now[k] = patterns[k] }
    loop {
      now = drift.stepped(ring, now)
      clock += 1
      (waypoints, suspects) = (busy & stations.waypoints(now), busy & stations.suspects(now))
      if waypoints | suspects != 0 { break }
    }

    for k in 0..lanes { patterns[k] = now[k] }
    vector.each_lane(waypoints | junctions_among(census.ancestry, patterns, suspects), k => {
      (arrivals[owners[k]], steps[owners[k]]) = (patterns[k], u32(clock - departures[k]))
      if next < starts.size {
        (patterns[k], owners[k], departures[k]) = (starts[next], next, clock)
        next += 1
      } else {
        busy ^= u32(1) << k
      }
    })
  }

  Batch.of(arrivals)
}
