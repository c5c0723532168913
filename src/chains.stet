// Maps a ring under a rule that loses few patterns, by peeling whole chains at once.
//
// Nearly every necklace then has just one predecessor, so they form long chains. Only the stations
// are stored: the necklaces with no predecessor or several, and some waypoints that cut the chains
// into pieces for threads to share. A cycle that has no station is left to src/strays.stet.
import parallel
import ./census { Census }
import ./cycle { Cycle }
import ./fates { Fates }
import ./group { Group }
import ./legs { Legs }
import ./name_set { Id, NameSet, Numbered }
import ./ring { Pattern }
import ./stations { Stations }

pub data Found { group: Group, slowest: Pattern }

// What the stations of one group add up to.
data Tally { starts: Int = 0, lead_in: u32 = 0, slowest: Pattern = 0 }

// Returns the groups that have a station, in the order of their smallest patterns.
pub fn groups(census: Census, stations: Stations) -> List<Found> {
  claim every each in result { each.group.cycle.is_measured(stations.ring) }

  ring = census.ring
  (numbered, names) = Numbered.of(mark(census, stations))
  legs = Legs.follow(census, stations, numbered, names)
  fates = Fates.of(legs.links, id => legs.steps[id])

  var tallies = List.filled(fates.firsts.size, Tally {}), symmetric = census.names.symmetric[..]
  for id, name in legs.names {
    edit tally = tallies[fates.cycles[id]]

    // Only a junction can be more symmetric than its predecessor, so a leg's necklaces are alike.
    while symmetric[0] < name { symmetric = symmetric[1..] }
    tally.starts += Int(legs.steps[id])
      * if symmetric[0] == name { ring.rotation_count(name) } else { ring.lamps }
    if fates.lead_in(id) > tally.lead_in {
      (tally.lead_in, tally.slowest) = (fates.lead_in(id), name)
    }
  }

  var found = parallel.filled_by(tallies.size, number => {
    tally = tallies[number]
    group =
      Group.of(cycle_through(legs, stations, fates.firsts[number]), tally.starts, tally.lead_in)
    Found { group, slowest: if tally.lead_in == 0 { group.cycle.pattern } else { tally.slowest } }
  })

  // Those that have a waypoint are in order already, and come before the others.
  in_order = fates.firsts.partition_point(id => legs.names[id] < stations.waypoint_limit)
  found[in_order..].sort_by(each => each.group.cycle.pattern)
  found
}

// Measures a cycle from its smallest pattern, given its smallest station.
fn cycle_through(legs: Legs, stations: Stations, first: Id) -> Cycle {
  claim result.is_measured(legs.ring)

  var smallest = legs.names[first]
  if smallest < stations.waypoint_limit { return legs.cycle_through(first) }
  cycle.each_on_lap(legs.ring, copy smallest, name => { smallest = min(smallest, name) })
  Cycle.through(legs.ring, smallest)
}

fn mark(census: Census, stations: Stations) -> NameSet {
  limit = stations.waypoint_limit
  found = parallel.filled_by(census.names.part_count(), part => {
    var names = List<Pattern>()
    if stations.has_junctions { names.extend(census.names_in(part, :chain_end).items()) }
    if census.names.floor(part) < limit {
      names.append(census.names.asymmetric_in(part, 0).items().filter(name => name < limit))
      names.append(census.names.symmetric_in(part).filter(name => name < limit))
    }

    names
  })

  var marked = NameSet.new(census.ring)
  for names in found { marked.add_all(names) }
  marked
}
