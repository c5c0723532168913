// The fate of every pattern on a ring, gathered by groups.
//
// Rotated starts have rotated fates, so it's enough to follow the necklaces. How that's done
// depends on how many patterns the rule loses in a step.
import ./census { Census }
import ./core { Core }
import ./group { Group, Unreachable }
import ./ring { Pattern, Ring }
import ./slowest
import ./whole { Whole }

// A longer leap takes more steps, but leaves a smaller core.
const leap = 12

const groups_in_part = 1024

pub type Atlas { pub readonly unreachable: Unreachable, census: Census, map: Method }

type Method = core(Core) | whole(Whole)

pub fn Atlas.new(ring: Ring) -> Atlas {
  census = Census.new(ring)
  unreachable = census.unreachable()
  loses_many = unreachable.count > ring.pattern_count() / 16
  Atlas {
    unreachable,
    map: if loses_many { :core(Core.new(census, leap)) } else { :whole(Whole.new(ring)) },
    census,
  }
}

// The groups are divided into parts, so that several cores can go through them.
pub fn Atlas.part_count(self) -> Size {
  match @map {
    :core(core) => core.basins.size.ceil_div(groups_in_part)
    :whole(whole) => whole.part_count()
  }
}

pub inline fn Atlas.each_group_in<E>(self, part: Size, visit: fn(Group) fails E) {
  match @map {
    :core(core) => for number in part * groups_in_part
        ..min((part + 1) * groups_in_part, core.basins.size) {
      visit(core.group(number))
    }
    :whole(whole) => whole.each_group_in(part, visit)
  }
}

// Visits every group with its slowest start, in the order of their smallest patterns.
pub fn Atlas.each_group<E>(self, visit: fn(Group, Pattern) fails E) {
  match @map {
    :core(core) => {
      numbers = List.filled_by(core.basins.size, number => number)
      for number, start in slowest.starts(@census, core, numbers, slowest.listing_budget(@census)) {
        visit(core.group(number), start)
      }
    }
    :whole(whole) => whole.each_group(visit)
  }
}

// Returns for each group the smallest start that has its lead-in, to whichever copy it leads.
pub fn Atlas.slowest_starts(self, groups: [Group]) -> List<Pattern> {
  match @map {
    :core(core) => {
      numbers = groups.map(group => {
        name = @census.ring.smallest_rotation(group.cycle.pattern)
        core.basins.partition_point(basin => basin.smallest < name)
      })

      slowest.starts(@census, core, numbers, slowest.listing_budget(@census))
    }
    :whole(whole) => whole.slowest_starts(groups)
  }
}
