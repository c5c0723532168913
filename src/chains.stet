// Maps a ring under a rule that loses few patterns, by peeling whole chains at once.
//
// Nearly every necklace then has just one predecessor, so they form long chains. Only the stations
// are stored: the necklaces with no predecessor or several, and some waypoints that cut the chains
// into pieces for threads to share. A cycle that has no station is left to src/strays.stet.
import parallel
import ./census { Census }
import ./cycle { Cycle, Lap }
import ./fates { Fates }
import ./group { Group }
import ./legs { Legs }
import ./name_set { NameSet, Numbered }
import ./ring { Pattern }
import ./stations { Stations }

pub data Found { group: Group, slowest: Pattern }

// What the stations of one group add up to.
data Basin {
  starts: Int = 0,
  lap_steps: Int = 0,
  lap_places: Int = 0,
  lead_in: u32 = 0,
  slowest: Pattern = 0,
}

// Returns the groups that have a station, in the order of their smallest patterns.
pub fn groups(census: Census, stations: Stations) -> List<Found> {
  ring = census.ring
  (numbered, names) = Numbered.of(mark(census, stations))
  Legs { links, steps, places } = take Legs.follow(census, stations, numbered, names)
  fates = Fates.of(links, id => steps[id])

  var basins = List.filled(fates.firsts.size, Basin {}), symmetric = census.names.symmetric[..]
  for id, name in names {
    edit basin = basins[fates.cycles[id]]

    // Only a junction can be more symmetric than its predecessor, so a leg's necklaces are alike.
    while symmetric[0] < name { symmetric = symmetric[1..] }
    basin.starts += Int(steps[id])
      * if symmetric[0] == name { ring.rotation_count(name) } else { ring.lamps }
    if fates.lead_in(id) == 0 {
      basin.lap_steps += steps[id]
      basin.lap_places += places[id]
    } else if fates.lead_in(id) > basin.lead_in {
      (basin.lead_in, basin.slowest) = (fates.lead_in(id), name)
    }
  }

  var found = parallel.filled_by(basins.size, number => {
    var smallest = names[fates.firsts[number]]
    if smallest >= stations.waypoint_limit {
      cycle.each_on_lap(ring, copy smallest, name => { smallest = min(smallest, name) })
    }

    basin = basins[number]
    lap = Lap { steps: basin.lap_steps, places: basin.lap_places % ring.lamps }
    group = Group.of(
      Cycle.of_lap(smallest, ring.rotation_count(smallest), lap),
      basin.starts,
      basin.lead_in,
    )
    Found { group, slowest: if basin.lead_in == 0 { smallest } else { basin.slowest } }
  })

  // Those that have a waypoint are in order already, and come before the others.
  in_order = fates.firsts.partition_point(id => names[id] < stations.waypoint_limit)
  found[in_order..].sort_by(each => each.group.cycle.pattern)
  found
}

fn mark(census: Census, stations: Stations) -> NameSet {
  limit = stations.waypoint_limit
  found = parallel.filled_by(census.names.part_count(), part => {
    var names = List<Pattern>()
    if stations.has_junctions { names.extend(census.names_in(part, :chain_end).items()) }
    if census.names.floor(part) < limit {
      names.append(census.names.asymmetric_in(part, 0).items().filter(name => name < limit))
      names.append(census.names.symmetric_in(part).filter(name => name < limit))
    }

    names
  })

  var marked = NameSet.new(census.ring)
  for names in found { marked.add_all(names) }
  marked
}
