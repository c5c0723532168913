// Figures for the whole ring, added up from its groups in any order.
import ./cycle { Cycle }
import ./group { Group }

pub data Totals {
  starts: Int = 0,
  on_cycles: Int = 0,
  freezing: Int = 0,  // the starts that end in a pattern which never changes
  cycles: Int = 0,
  groups: Int = 0,
  longest: Cycle? = none,  // the one with the longest period
  slowest: Group? = none,  // the one with the longest lead-in, unless that's 0
}

pub fn Totals.longest_period(self) -> Int { @longest?.period else 0 }

pub fn Totals.longest_lead_in(self) -> Int { @slowest?.lead_in else 0 }

// Returns true if the two have the same figures, however their cycles were grouped.
pub fn Totals.agrees_with(self, other: Totals) -> Bool {
  (@starts, @on_cycles, @freezing, @cycles, @longest_period(), @longest_lead_in())
    == (
      other.starts,
      other.on_cycles,
      other.freezing,
      other.cycles,
      other.longest_period(),
      other.longest_lead_in(),
    )
}

// Adds this many groups that are alike, of which this one has the smallest pattern.
pub inline fn Totals.add(edit self, group: Group, count: Size = 1) {
  @starts += count * group.starts()
  @on_cycles += count * group.cycle.period * group.cycle.copies
  if group.cycle.period == 1 { @freezing += count * group.starts() }
  @cycles += count * group.cycle.copies
  @groups += count
  @offer_longest(group.cycle)
  if group.lead_in > 0 { @offer_slowest(group) }
}

pub fn Totals.join(edit self, other: Totals) {
  @starts += other.starts
  @on_cycles += other.on_cycles
  @freezing += other.freezing
  @cycles += other.cycles
  @groups += other.groups
  if other.longest is some(cycle) { @offer_longest(cycle) }
  if other.slowest is some(group) { @offer_slowest(group) }
}

// A tie goes to the smaller pattern.
inline fn Totals.offer_longest(edit self, cycle: Cycle) {
  if @longest is some(held) and (-held.period, held.pattern) < (-cycle.period, cycle.pattern) {
    return
  }

  @longest = cycle
}

// So does one here.
inline fn Totals.offer_slowest(edit self, group: Group) {
  if @slowest is some(held)
      and (-held.lead_in, held.cycle.pattern) < (-group.lead_in, group.cycle.pattern) {
    return
  }

  @slowest = group
}
