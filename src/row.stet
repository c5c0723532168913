// A row of the report. Most of the code that finds one isn't proved, so it's checked here, by code
// that is, and nothing else can make a row.
import ./cycle { Cycle, Rotations }
import ./group { Group }
import ./ring { Pattern, Ring }
import ./symmetry { is_rotation }

pub type Row {
  pub readonly ring: Ring,
  pub readonly group: Group,
  pub readonly is_grouped: Bool,
  pub readonly slowest: Slowest?,
}
  // The period and the beat are the shortest, and a group's count of cycles is right.
  claim @group.cycle.has_shortest_period(@ring) and @group.cycle.has_shortest_beat(@ring)
  claim if @is_grouped { @group.cycle.has_its_copies(@ring) } else { @group.cycle.copies == 1 }

  // A row with a lead-in has a start that takes just that long to reach the cycle that's drawn.
  claim if @slowest is some(start) {
    @group.cycle.is_reached(@ring, start.aimed, @group.lead_in)
      and is_rotation(@ring, start.aimed, start.name)
  } else {
    @group.lead_in == 0
  }

  // Its starts include the cycle's own patterns and those on the slowest start's way there. It has
  // no lead-in only if it counts no others.
  claim @group.starts_each >= @group.cycle.period + @group.lead_in
  claim if @slowest is none { @group.starts_each == @group.cycle.period }

// A slowest start of a group, and the rotation of it that reaches a row's own cycle.
pub data Slowest { name: Pattern, aimed: Pattern }

// `measured` is the cycle through the group's smallest pattern, and `slowest` a start that takes
// the lead-in to reach any copy. Returns none if the group doesn't agree with them.
pub fn Row.checked(
  ring: Ring,
  measured: Cycle,
  group: Group,
  is_grouped: Bool,
  slowest: Pattern,
) -> Row? {
  proved require measured.is_measured(ring)
  claim if result is some(row) {
    row.ring == ring and row.group == group and row.is_grouped == is_grouped
  }

  if not (if is_grouped { group.cycle == measured } else { is_copy(ring, group.cycle, measured) }) {
    return none
  }

  off_cycle = group.starts_each - group.cycle.period
  if off_cycle < group.lead_in or (off_cycle > 0 and group.lead_in == 0) { return none }

  if group.lead_in == 0 { return Row { ring, group, is_grouped, slowest: none } }
  aimed = try group.cycle.aim(ring, slowest, group.lead_in)
  Row { ring, group, is_grouped, slowest: Slowest { name: slowest, aimed } }
}

simd fn is_copy(ring: Ring, single: Cycle, of: Cycle) -> Bool {
  proved require of.has_shortest_period(ring), of.has_shortest_beat(ring)
  claim if result {
    single.has_shortest_period(ring) and single.has_shortest_beat(ring) and single.copies == 1
  }

  places = Rotations.new(ring, of.pattern).find(single.pattern) else return false
  proof cycle.rotation_keeps_cycle(ring, of, places, of.pattern)
  proof cycle.rotation_keeps_beat(ring, of, places)
  places < of.copies
    and single.period == of.period
    and single.beat == of.beat
    and single.copies == 1
}
