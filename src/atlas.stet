// The fate of every pattern on a ring, gathered by groups.
//
// Rotated starts have rotated fates, so it's enough to follow the necklaces. Those are peeled in
// one of two ways, by how many patterns the rule loses in a step. Either is right for any rule, and
// the choice only matters for speed.
import parallel
import ./census { Census, Unreachable }
import ./chains { Found }
import ./core { Core }
import ./cycle { Cycle }
import ./group { Group }
import ./leap { choose_leap }
import ./ring { Pattern, Ring, all_dark, has_no_predecessor }
import ./rounds
import ./slowest
import ./stations { Stations, min_lamps }
import ./strays

// On a full ring, this makes one necklace in about 250 a waypoint.
const waypoint_run = 12

const groups_in_part = 1024

pub type Atlas {
  pub readonly ring: Ring,
  pub readonly unreachable: Unreachable,
  census: Census,
  method: Method,
}
  claim if @unreachable.smallest is some(pattern) { has_no_predecessor(@ring, pattern) }
  claim if @method is :chains(chained) {
    every each in chained.found { each.group.cycle.is_measured(@ring) }
  }

type Method = core(Core) | chains(Chained)

data Chained { stations: Stations, found: List<Found> }

pub fn Atlas.new(ring: Ring) -> Atlas {
  claim result.ring == ring

  census = Census.new(ring)
  unreachable = census.unreachable()
  if ring.lamps < min_lamps or unreachable.count > ring.pattern_count() / 16 {
    return Atlas { ring, unreachable, method: :core(Core.new(census, choose_leap(ring))), census }
  }

  // There's a junction just if some pattern is unreachable, since there's one step from each.
  stations = Stations.new(ring, (ring.lamps / 2).clamp(3, waypoint_run), unreachable.count > 0)
  found = chains.groups(census, stations)
  Atlas { ring, unreachable, census, method: :chains(Chained { stations, found }) }
}

// The groups are divided into parts, so that several threads can go through them.
pub fn Atlas.part_count(self) -> Size {
  match @method {
    :core(core) => core.basins.size.ceil_div(groups_in_part)
    :chains(_) => 1 + @census.names.part_count()
  }
}

// Visits groups that are alike but for their patterns: the first of them, and all of the patterns,
// in order.
pub inline fn Atlas.each_series_in(self, part: Size, visit: fn(Group, [Pattern])) {
  match @method {
    :core(core) => {
      first = part * groups_in_part
      for number in first..min(first + groups_in_part, core.basins.size) {
        visit(core.group(number), [core.basins[number].smallest])
      }
    }
    :chains(chained) if part == 0 => for each in chained.found {
      visit(each.group, [each.group.cycle.pattern])
    }
    :chains(chained) => for series in strays.series_in(@census, chained.stations, part - 1) {
      visit(Group.alone(series.first), series.patterns)
    }
  }
}

// Visits every group with its slowest start, in the order of their smallest patterns.
pub fn Atlas.each_group<E>(self, visit: fn(Group, Pattern) fails E) {
  match @method {
    :core(core) => {
      numbers = List.filled_by(core.basins.size, number => number)
      for number, start in slowest.starts(@census, core, numbers, slowest.listing_budget(@census)) {
        visit(core.group(number), start)
      }
    }
    :chains(chained) => chained.each_group(@census, visit)
  }
}

// Returns for each group the smallest start that has its lead-in, to whichever copy it leads.
pub fn Atlas.slowest_starts(self, groups: [Group]) -> List<Pattern> {
  names = groups.map(group => @ring.smallest_rotation(group.cycle.pattern))
  match @method {
    :core(core) => {
      numbers = names.map(name => core.number_of(name))
      slowest.starts(@census, core, numbers, slowest.listing_budget(@census))
    }
    :chains(chained) => List.filled_by(names.size, at => {
      if groups[at].lead_in == 0 { return names[at] }
      each = chained.found_at(names[at]) else panic("a cycle with a lead-in has a junction")
      each.slowest
    })
  }
}

// Measures the cycle through the smallest rotation of a pattern that's on one. The laps of those
// that have a station can take millions of steps, so they aren't walked again.
pub fn Atlas.measure(self, pattern: Pattern) -> Cycle {
  claim result.is_measured(@ring)

  name = @ring.smallest_rotation(pattern)
  if @method is :chains(chained) and chained.found_at(name) is some(each) {
    return each.group.cycle
  }

  Cycle.through(@ring, name)
}

// Returns how many starts end up staying at the all-dark pattern, or at the all-lit one. Neither
// has a rotated copy, so those are all the starts of its group.
pub fn Atlas.starts_frozen_at(self, pattern: Pattern) -> Int {
  require pattern == all_dark or pattern == @ring.all_lit()

  // A pattern that only flashes by gets no starts, even if it's on a cycle.
  claim if @ring.step(pattern) != pattern { result == 0 }

  if @ring.step(pattern) != pattern { return 0 }
  group = match @method {
    :core(core) => core.group(core.number_of(pattern))

    // Nothing leads into a cycle that has no station.
    :chains(chained) => chained.found_at(pattern)?.group else Group.alone(@measure(pattern))
  }

  if group.cycle != (Cycle { pattern, beat: 1, period: 1, copies: 1 }) {
    panic("a pattern that stays as it is makes a cycle by itself")
  }

  group.starts()
}

fn Chained.found_at(self, name: Pattern) -> Found? {
  claim if result is some(each) { @found.has(each) }

  each = try @found.get(@found.partition_point(other => other.group.cycle.pattern < name))
  if each.group.cycle.pattern == name { each } else { none }
}

// Merges the strays in among the groups that have a station.
fn Chained.each_group<E>(self, census: Census, visit: fn(Group, Pattern) fails E) {
  var rest = @found[..]
  rounds.each(census.names.part_count(), parts => {
    for cycles in parallel.map(parts, part => strays.cycles_in(census, @stations, part)) {
      for cycle in cycles {
        while rest.first() is some(each) and each.group.cycle.pattern < cycle.pattern {
          visit(each.group, each.slowest)
          rest = rest[1..]
        }

        visit(Group.alone(cycle), cycle.pattern)
      }
    }
  })

  for each in rest { visit(each.group, each.slowest) }
}
