// Figures for the whole ring, added up from its groups in any order.
import ./cycle { Cycle }
import ./group { Group }
import ./liveliness { Bar, Kind }

pub type Totals {
  pub readonly bar: Bar,
  pub readonly starts: Int = 0,
  pub readonly kinds: Kinds = Kinds {},
  pub readonly on_cycles: Int = 0,
  pub readonly cycles: Int = 0,
  pub readonly groups: Int = 0,
  pub readonly longest: Cycle? = none,    // the one with the longest period
  pub readonly liveliest: Cycle? = none,  // the one with the longest beat
  pub readonly slowest: Group? = none,    // the one with the longest lead-in, unless that's 0
}
  claim @kinds.total() == @starts

// How many starts are of each kind.
pub data Kinds { frozen: Int = 0, sliding: Int = 0, brief: Int = 0, lively: Int = 0 }

pub spec fn Kinds.total(self) -> Int { @frozen + @sliding + @brief + @lively }

pub fn Totals.new(bar: Bar) -> Totals { Totals { bar } }

pub fn Totals.longest_period(self) -> Int { @longest?.period else 0 }

pub fn Totals.longest_beat(self) -> Int { @liveliest?.beat else 0 }

pub fn Totals.longest_lead_in(self) -> Int { @slowest?.lead_in else 0 }

// Returns true if the two have the same figures, however their cycles were grouped.
pub fn Totals.agrees_with(self, other: Totals) -> Bool {
  (@starts, @on_cycles, @kinds, @cycles, @longest_period(), @longest_beat(), @longest_lead_in())
    == (
      other.starts,
      other.on_cycles,
      other.kinds,
      other.cycles,
      other.longest_period(),
      other.longest_beat(),
      other.longest_lead_in(),
    )
}

// Adds this many groups that are alike, of which this one has the smallest pattern.
pub inline fn Totals.add(edit self, group: Group, count: Size = 1) {
  starts = count * group.starts()
  @starts += starts
  match Kind.of(group.cycle, @bar) {
    :frozen => @kinds.frozen += starts
    :sliding => @kinds.sliding += starts
    :brief => @kinds.brief += starts
    :lively => @kinds.lively += starts
  }

  @on_cycles += count * group.cycle.period * group.cycle.copies
  @cycles += count * group.cycle.copies
  @groups += count
  @offer_longest(group.cycle)
  @offer_liveliest(group.cycle)
  if group.lead_in > 0 { @offer_slowest(group) }
}

pub fn Totals.join(edit self, other: Totals) {
  require other.bar == @bar

  @starts += other.starts
  @kinds.frozen += other.kinds.frozen
  @kinds.sliding += other.kinds.sliding
  @kinds.brief += other.kinds.brief
  @kinds.lively += other.kinds.lively
  @on_cycles += other.on_cycles
  @cycles += other.cycles
  @groups += other.groups
  if other.longest is some(cycle) { @offer_longest(cycle) }
  if other.liveliest is some(cycle) { @offer_liveliest(cycle) }
  if other.slowest is some(group) { @offer_slowest(group) }
}

// A tie goes to the smaller pattern.
inline fn Totals.offer_longest(edit self, cycle: Cycle) {
  if @longest is some(held) and (-held.period, held.pattern) < (-cycle.period, cycle.pattern) {
    return
  }

  @longest = cycle
}

// So does one here.
inline fn Totals.offer_liveliest(edit self, cycle: Cycle) {
  if @liveliest is some(held)
      and (-Int(held.beat), held.pattern) < (-Int(cycle.beat), cycle.pattern) {
    return
  }

  @liveliest = cycle
}

// And here.
inline fn Totals.offer_slowest(edit self, group: Group) {
  if @slowest is some(held)
      and (-held.lead_in, held.cycle.pattern) < (-group.lead_in, group.cycle.pattern) {
    return
  }

  @slowest = group
}
