// Figures for the whole ring, added up from its groups in any order.
import ./cycle { Cycle }
import ./group { Group }
import ./liveliness { Bar, Kind }

pub type Totals {
  pub readonly bar: Bar,
  pub readonly starts: Int = 0,
  pub readonly kinds: Kinds = Kinds {},
  pub readonly on_cycles: Int = 0,
  pub readonly cycles: Int = 0,
  pub readonly groups: Int = 0,
  by_period: Group? = none,             // the one with the longest period
  by_beat: Group? = none,               // the one with the longest beat
  pub readonly slowest: Group? = none,  // the one with the longest lead-in, unless that's 0
}
  claim @kinds.total() == @starts

// How many starts are of each kind.
pub data Kinds { frozen: Int = 0, sliding: Int = 0, brief: Int = 0, lively: Int = 0 }

pub spec fn Kinds.total(self) -> Int { @frozen + @sliding + @brief + @lively }

// The two ways to say how long a cycle is.
pub type Length = period | beat

pub inline fn Length.of(self, cycle: Cycle) -> Int {
  match self {
    :period => cycle.period
    :beat => cycle.beat
  }
}

pub fn Totals.new(bar: Bar) -> Totals { Totals { bar } }

// Returns the cycle that has the longest period, or the longest beat.
pub fn Totals.longest_cycle(self, length: Length) -> Cycle? {
  match length {
    :period => @by_period?.cycle
    :beat => @by_beat?.cycle
  }
}

pub fn Totals.longest(self, length: Length) -> Int {
  if @longest_cycle(length) is some(cycle) { length.of(cycle) } else { 0 }
}

pub fn Totals.longest_lead_in(self) -> Int { @slowest?.lead_in else 0 }

// Returns true if the two have the same figures, however their cycles were grouped.
pub fn Totals.agrees_with(self, other: Totals) -> Bool {
  (@starts, @on_cycles, @kinds, @cycles, @longest_lead_in())
      == (other.starts, other.on_cycles, other.kinds, other.cycles, other.longest_lead_in())
    and Length.all.all(length => @longest(length) == other.longest(length))
}

// Adds this many groups that are alike, of which this one has the smallest pattern.
pub inline fn Totals.add(edit self, group: Group, count: Size = 1) {
  starts = count * group.starts()
  @starts += starts
  match Kind.of(group.cycle, @bar) {
    :frozen => @kinds.frozen += starts
    :sliding => @kinds.sliding += starts
    :brief => @kinds.brief += starts
    :lively => @kinds.lively += starts
  }

  @on_cycles += count * group.cycle.period * group.cycle.copies
  @cycles += count * group.cycle.copies
  @groups += count
  @offer(group)
}

pub fn Totals.join(edit self, other: Totals) {
  require other.bar == @bar

  @starts += other.starts
  @kinds.frozen += other.kinds.frozen
  @kinds.sliding += other.kinds.sliding
  @kinds.brief += other.kinds.brief
  @kinds.lively += other.kinds.lively
  @on_cycles += other.on_cycles
  @cycles += other.cycles
  @groups += other.groups
  for held in [other.by_period, other.by_beat, other.slowest] {
    if held is some(group) { @offer(group) }
  }
}

inline fn Totals.offer(edit self, group: Group) {
  keep_longer(edit @by_period, group, it => it.cycle.period)
  keep_longer(edit @by_beat, group, it => it.cycle.beat)
  if group.lead_in > 0 { keep_longer(edit @slowest, group, it => it.lead_in) }
}

// A tie goes to the smaller pattern, so the order in which groups come doesn't matter.
inline fn keep_longer(edit held: Group?, group: Group, steps: fn(Group) -> Int) {
  if held is some(other)
      and (-steps(other), other.cycle.pattern) < (-steps(group), group.cycle.pattern) {
    return
  }

  held = group
}
