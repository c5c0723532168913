// What an atlas holds. A group is a cycle together with its rotated copies, which all have the same
// period, beat, count of starts and lead-ins.
import ./cycle { Cycle }
import ./ring { Lamps, Pattern, Ring }
import ./symmetry

pub data Group {
  cycle: Cycle,      // the copy that has the group's smallest pattern, given by that pattern
  starts_each: Int,  // how many starts reach each copy, counting its own patterns
  lead_in: Int,      // the most steps that one of them takes to get there
}

// `starts` is how many reach any of the copies.
pub fn Group.of(cycle: Cycle, starts: Int, lead_in: Int) -> Group {
  claim result.starts() == starts and result.cycle == cycle and result.lead_in == lead_in

  if starts % cycle.copies != 0 { panic("rotated cycles have equally many starts") }
  Group { cycle, starts_each: starts / cycle.copies, lead_in }
}

// Returns the group of a cycle that nothing leads into.
pub inline fn Group.alone(cycle: Cycle) -> Group {
  Group { cycle, starts_each: cycle.period, lead_in: 0 }
}

pub inline fn Group.starts(self) -> Int { @starts_each * @cycle.copies }

// Returns one of the copies, as a group of its own. Copy 0 has the smallest pattern.
pub fn Group.single(self, ring: Ring, copy_number: Int) -> Group {
  require 0 <= copy_number < @cycle.copies

  // Rotating by the number of copies leads back to the same cycle, so each smaller number gives
  // another one.
  pattern = ring.rotate(@cycle.pattern, copy_number)
  Group { ..self, cycle: Cycle { ..@cycle, pattern, copies: 1 } }
}

// Returns every copy, in order.
pub fn Group.ungrouped(self, ring: Ring) -> List<Group> {
  claim result.size == @cycle.copies
  claim every number, each in result { each == @single(ring, number) }

  List.filled_by(@cycle.copies, number => @single(ring, number))
}

// Ungrouping loses no cycle and lists none twice: each rotation of the group's pattern is on just
// one of the single cycles. They have the group's period and beat, and equal shares of its starts.
pub proof fn ungrouping_keeps_totals(ring: Ring, group: Group, number: Int, places: Int) {
  require group.cycle.is_measured(ring), 0 <= number < group.cycle.copies, 0 <= places < ring.lamps
  claim group.single(ring, number).cycle.has(ring, ring.rotate(group.cycle.pattern, places))
    == (places % group.cycle.copies == number)
  claim group.single(ring, number).cycle.has_shortest_period(ring)
  claim group.single(ring, number).cycle.has_shortest_beat(ring)
  claim group.single(ring, number).starts() * group.cycle.copies == group.starts()

  (pattern, copies) = (group.cycle.pattern, group.cycle.copies)
  prove copies <= ring.lamps
  apart = symmetry.wrap(ring, places - number)
  cycle.rotation_keeps_cycle(ring, group.cycle, number, ring.rotate(pattern, apart))
  cycle.rotation_keeps_beat(ring, group.cycle, number)
  symmetry.rotations_add(ring, pattern, apart, number)
  prove (apart % copies == 0) == (places % copies == number) by {
    same_copy(ring.lamps, copies, number, places)
  }
}

proof fn same_copy(lamps: Lamps, copies: Lamps, number: Int, places: Int) {
  require lamps % copies == 0, 0 <= number < copies, 0 <= places < lamps
  claim ((if places < number { places - number + lamps } else { places - number }) % copies == 0)
    == (places % copies == number)
}
