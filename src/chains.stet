// Maps a ring under a rule that loses few patterns, by peeling whole chains at once.
//
// Nearly every necklace then has just one predecessor, so they form long chains. Only the stations
// are stored: the necklaces with no predecessor or several, and some waypoints that cut the chains
// into pieces for the cores to share. A cycle that has no station is left to src/strays.stet.
import parallel
import cpu/simd
import ./census { Census }
import ./cycle { Cycle, Lap }
import ./dark_run { DarkRun, Length }
import ./fates { Fates }
import ./group { Group }
import ./name_set { NameSet, Numbered }
import ./ring { Pattern, Ring }
import ./vector { Mask, Vector, lanes }

// A waypoint is a necklace with a long run of dark lamps, so the waypoints are the smallest names.
pub data Stations { waypoint_run: Length, has_junctions: Bool }

// Returns the smallest pattern that's larger than every waypoint's name.
pub fn Stations.waypoint_limit(self, ring: Ring) -> Pattern {
  require @waypoint_run <= ring.lamps

  u32(1) << (ring.lamps - @waypoint_run)
}

pub data Found { group: Group, slowest: Pattern }

// The chain from a station up to the next.
data Leg { steps: u32 = 0, arrival: Pattern = 0 }

// What the stations of one group add up to.
data Basin {
  starts: Int = 0,
  lap_steps: Int = 0,
  lap_places: Int = 0,
  lead_in: u32 = 0,
  slowest: Pattern = 0,
}

// Returns the groups that have a station, in the order of their smallest patterns.
pub fn groups(census: Census, stations: Stations) -> List<Found> {
  ring = census.ring
  numbered = Numbered.of(mark(census, stations))
  var legs = List.filled(numbered.names.size, Leg {})
  legs.parallel_chunks(1 << 12, (first, edit part) => {
    walk(census, stations, numbered.names[first..first + part.size], edit part)
  })

  links = numbered.ids_of(id => legs[id].arrival)
  fates = Fates.of(links, id => legs[id].steps)

  var basins = List.filled(fates.firsts.size, Basin {}), symmetric = census.names.symmetric[..]
  for id, name in numbered.names {
    edit basin = basins[fates.cycles[id]]
    leg = legs[id]

    // Only a junction can be more symmetric than its predecessor, so a leg's necklaces are alike.
    while symmetric[0] < name { symmetric = symmetric[1..] }
    basin.starts += Int(leg.steps)
      * if symmetric[0] == name { ring.rotation_count(name) } else { ring.lamps }
    if fates.lead_ins[id] == 0 {
      basin.lap_steps += leg.steps
      basin.lap_places += cycle.places_from_name(ring, leg.arrival)
    } else if fates.lead_ins[id] > basin.lead_in {
      (basin.lead_in, basin.slowest) = (fates.lead_ins[id], name)
    }
  }

  found = parallel.filled_by(basins.size, number => {
    var smallest = numbered.names[fates.firsts[number]]
    if smallest >= stations.waypoint_limit(ring) {
      cycle.each_on_lap(ring, copy smallest, name => { smallest = min(smallest, name) })
    }

    basin = basins[number]
    lap = Lap { steps: basin.lap_steps, places: basin.lap_places % ring.lamps }
    group = Group.of(
      Cycle.of_lap(smallest, ring.rotation_count(smallest), lap),
      basin.starts,
      basin.lead_in,
    )
    Found { group, slowest: if basin.lead_in == 0 { smallest } else { basin.slowest } }
  })

  found.sorted_by(each => each.group.cycle.pattern)
}

fn mark(census: Census, stations: Stations) -> NameSet {
  limit = stations.waypoint_limit(census.ring)
  found = parallel.filled_by(census.names.part_count(), part => {
    var names = List<Pattern>()
    if stations.has_junctions { names.extend(census.names_in(part, :chain_end).items()) }
    if census.names.floor(part) < limit {
      names.append(census.names.asymmetric_in(part, 0).items().filter(name => name < limit))
      names.append(census.names.symmetric_in(part).filter(name => name < limit))
    }

    names
  })

  var marked = NameSet.new(census.ring)
  for names in found { marked.add_all(names) }
  marked
}

// Steps from each of these stations to the next. A lane that arrives takes on another.
simd fn walk(census: Census, stations: Stations, starts: [Pattern], edit legs: [Leg]) {
  require legs.size == starts.size

  simd.enable_gathers()
  ring = census.ring
  waypoint = DarkRun.new(ring, stations.waypoint_run)
  var patterns: Vector = [0; lanes], owners = [0; lanes], departures = [0; lanes]
  for k, start in starts.first_items(lanes) { (patterns[k], owners[k]) = (start, k) }

  var busy = vector.first_lanes(starts.size), next = lanes, clock = 0
  while busy != 0 {
    var now: Vector = [0; lanes], arrived: Mask = 0
    for k in 0..lanes { now[k] = patterns[k] }
    while arrived == 0 {
      now = vector.stepped(ring, now, 1)
      clock += 1
      runs = waypoint.find(now)
      arrived = vector.lanes_where(k => runs[k] != 0)
      if stations.has_junctions { arrived |= census.ancestry.marks(now).junctions }
      arrived &= busy
    }

    for k in 0..lanes { patterns[k] = now[k] }
    vector.each_lane(arrived, k => {
      legs[owners[k]] = Leg { steps: u32(clock - departures[k]), arrival: patterns[k] }
      if next < starts.size {
        (patterns[k], owners[k], departures[k]) = (starts[next], next, clock)
        next += 1
      } else {
        busy ^= u32(1) << k
      }
    })
  }
}
