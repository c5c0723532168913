// Maps a ring under a rule that loses few patterns, by peeling whole chains at once.
//
// Nearly every necklace then has just one predecessor, so they form long chains. Only the stations
// are stored: the necklaces with no predecessor or several, and some waypoints that cut the chains
// into pieces for threads to share. A cycle that has no station is left to src/strays.stet.
import parallel
import ./batch { Batch }
import ./census { Census }
import ./cycle { Cycle, Lap }
import ./drift
import ./fates { Fates }
import ./group { Group }
import ./name_set { Id, NameSet, Numbered }
import ./ring { Pattern, Ring }
import ./stations { Stations, junctions_among }
import ./vector { Mask, Vector, lanes }

pub data Found { group: Group, slowest: Pattern }

// The chain from each station up to the next, which it meets rotated by some places.
data Legs { links: List<Id>, steps: List<u32>, places: List<u8> }

const legs_in_part = 1 << 12

// What the stations of one group add up to.
data Basin {
  starts: Int = 0,
  lap_steps: Int = 0,
  lap_places: Int = 0,
  lead_in: u32 = 0,
  slowest: Pattern = 0,
}

// Returns the groups that have a station, in the order of their smallest patterns.
pub fn groups(census: Census, stations: Stations) -> List<Found> {
  ring = census.ring
  (numbered, names) = Numbered.of(mark(census, stations))
  Legs { links, steps, places } = take follow_legs(census, stations, numbered, names)
  fates = Fates.of(links, id => steps[id])

  var basins = List.filled(fates.firsts.size, Basin {}), symmetric = census.names.symmetric[..]
  for id, name in names {
    edit basin = basins[fates.cycles[id]]

    // Only a junction can be more symmetric than its predecessor, so a leg's necklaces are alike.
    while symmetric[0] < name { symmetric = symmetric[1..] }
    basin.starts += Int(steps[id])
      * if symmetric[0] == name { ring.rotation_count(name) } else { ring.lamps }
    if fates.lead_in(id) == 0 {
      basin.lap_steps += steps[id]
      basin.lap_places += places[id]
    } else if fates.lead_in(id) > basin.lead_in {
      (basin.lead_in, basin.slowest) = (fates.lead_in(id), name)
    }
  }

  var found = parallel.filled_by(basins.size, number => {
    var smallest = names[fates.firsts[number]]
    if smallest >= stations.waypoint_limit {
      cycle.each_on_lap(ring, copy smallest, name => { smallest = min(smallest, name) })
    }

    basin = basins[number]
    lap = Lap { steps: basin.lap_steps, places: basin.lap_places % ring.lamps }
    group = Group.of(
      Cycle.of_lap(smallest, ring.rotation_count(smallest), lap),
      basin.starts,
      basin.lead_in,
    )
    Found { group, slowest: if basin.lead_in == 0 { smallest } else { basin.slowest } }
  })

  // Those that have a waypoint are in order already, and come before the others.
  in_order = fates.firsts.partition_point(id => names[id] < stations.waypoint_limit)
  found[in_order..].sort_by(each => each.group.cycle.pattern)
  found
}

fn mark(census: Census, stations: Stations) -> NameSet {
  limit = stations.waypoint_limit
  found = parallel.filled_by(census.names.part_count(), part => {
    var names = List<Pattern>()
    if stations.has_junctions { names.extend(census.names_in(part, :chain_end).items()) }
    if census.names.floor(part) < limit {
      names.append(census.names.asymmetric_in(part, 0).items().filter(name => name < limit))
      names.append(census.names.symmetric_in(part).filter(name => name < limit))
    }

    names
  })

  var marked = NameSet.new(census.ring)
  for names in found { marked.add_all(names) }
  marked
}

fn follow_legs(
  census: Census,
  stations: Stations,
  take numbered: Numbered,
  names: [Pattern],
) -> Legs {
  count = names.size
  var links = List.filled(count, Id(0))
  var steps = List.filled(count, u32(0))
  var places = List.filled(count, u8(0))
  parallel.each_index(count.ceil_div(legs_in_part), part => {
    edit some_steps = steps.chunk_up_to(part, legs_in_part)
    arrivals = walk(census, stations, names.chunk_up_to(part, legs_in_part), edit some_steps)
    var next = copy arrivals
    next.replace_with_names(census.ring)

    // Each step of the walk drifted by a place.
    turned = next.places_to(census.ring, arrivals)
    for at, edit net in places.chunk_up_to(part, legs_in_part) {
      net = u8((Int(turned.items()[at]) - some_steps[at]).floor_mod(census.ring.lamps))
    }

    numbered.replace_with_ids(edit next)
    links.chunk_up_to(part, legs_in_part).copy_from(next.items())
  })

  Legs { links, steps, places }
}

// Drifts from each of these stations to the next. Returns the patterns that it arrives at, and
// fills in how many steps that took. A lane that arrives takes on another station.
simd fn walk(census: Census, stations: Stations, starts: [Pattern], edit steps: [u32]) -> Batch {
  require steps.size == starts.size

  ring = census.ring
  var arrivals = copy starts
  var patterns: Vector = [0; lanes], owners = [0; lanes], departures = [0; lanes]
  for k, start in starts.first_items(lanes) { (patterns[k], owners[k]) = (start, k) }

  var busy = vector.first_lanes(starts.size), next = lanes, clock = 0
  while busy != 0 {
    var now: Vector = [0; lanes], waypoints: Mask = 0, suspects: Mask = 0
    for k in 0..lanes { now[k] = patterns[k] }
    loop {
      now = drift.stepped(ring, now)
      clock += 1
      (waypoints, suspects) = (busy & stations.waypoints(now), busy & stations.suspects(now))
      if waypoints | suspects != 0 { break }
    }

    for k in 0..lanes { patterns[k] = now[k] }
    vector.each_lane(waypoints | junctions_among(census.ancestry, patterns, suspects), k => {
      (arrivals[owners[k]], steps[owners[k]]) = (patterns[k], u32(clock - departures[k]))
      if next < starts.size {
        (patterns[k], owners[k], departures[k]) = (starts[next], next, clock)
        next += 1
      } else {
        busy ^= u32(1) << k
      }
    })
  }

  Batch.of(arrivals)
}
