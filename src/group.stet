// What an atlas holds. A group is a cycle together with its rotated copies, which all have the same
// period, count of starts and lead-ins.
import ./cycle { Cycle }
import ./ring { Pattern, Ring }

pub data Group {
  cycle: Cycle,      // the copy that has the group's smallest pattern, given by that pattern
  starts_each: Int,  // how many starts reach each copy, counting its own patterns
  lead_in: Int,      // the most steps that one of them takes to get there
}

// `starts` is how many reach any of the copies.
pub fn Group.of(cycle: Cycle, starts: Int, lead_in: Int) -> Group {
  if starts % cycle.copies != 0 { panic("rotated cycles have equally many starts") }
  Group { cycle, starts_each: starts / cycle.copies, lead_in }
}

// Returns the group of a cycle that nothing leads into.
pub inline fn Group.alone(cycle: Cycle) -> Group {
  Group { cycle, starts_each: cycle.period, lead_in: 0 }
}

pub inline fn Group.starts(self) -> Int { @starts_each * @cycle.copies }

// Returns one of the copies, as a group of its own. Copy 0 has the smallest pattern.
pub fn Group.single(self, ring: Ring, copy_number: Int) -> Group {
  require 0 <= copy_number < @cycle.copies

  // Rotating by the number of copies leads back to the same cycle, so each smaller number gives
  // another one.
  pattern = ring.rotate(@cycle.pattern, copy_number)
  Group { ..self, cycle: Cycle { pattern, period: @cycle.period, copies: 1 } }
}

// The patterns that have no predecessor.
pub data Unreachable { count: Int, smallest: Pattern? }
