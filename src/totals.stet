// Figures for the whole ring, added up from its groups.
import ./atlas { Group }
import ./ring { Pattern }

pub data Totals {
  starts: Int = 0,
  on_cycles: Int = 0,
  freezing: Int = 0,  // the starts that end in a pattern which never changes
  cycles: Int = 0,
  groups: Int = 0,
  longest_period: Int = 0,
  longest_lead_in: Int = 0,
  slowest: Pattern? = none,  // a start with that lead-in, unless it's 0
}

pub fn Totals.add(edit self, group: Group) {
  @starts += group.starts()
  @on_cycles += group.cycle.period * group.cycle.copies
  if group.cycle.period == 1 { @freezing += group.starts() }
  @cycles += group.cycle.copies
  @groups += 1
  @longest_period = max(@longest_period, group.cycle.period)
  if group.lead_in > @longest_lead_in {
    @longest_lead_in = group.lead_in
    @slowest = group.slowest
  }
}
