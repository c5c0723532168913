// Picks the leading groups out of a stream of them. There can be millions, so it keeps no others.
import ./group { Group }

// The limit keeps a ranking to a few megabytes.
pub type Top = Int where 0 <= it <= 100_000

// How much of a table is listed.
pub type Rows = leading(Top) | all

pub type Order = starts | period | lead_in | beat

// A smaller place is higher in the ranking.
type Place = (Int, Int, u32)

pub type Ranking {
  top: Top,
  order: Order,
  kept: Heap<Group>,  // Its first group is the lowest.
  cutoff: Place,      // A group has to come before this to be kept.
}

pub fn Ranking.new(top: Top, order: Order) -> Ranking {
  // Every group has a start, so each comes before a place with no score and no starts.
  Ranking { top, order, kept: Heap(), cutoff: (if top == 0 { Int.min_value() } else { 0 }, 0, 0) }
}

// Returns an empty ranking that takes only groups which this one would keep, to be joined to it.
pub fn Ranking.challengers(self) -> Ranking {
  Ranking { top: @top, order: @order, kept: Heap(), cutoff: @cutoff }
}

pub inline fn Ranking.would_keep(self, group: Group) -> Bool { place(@order, group) < @cutoff }

pub fn Ranking.offer(edit self, group: Group) {
  if not @would_keep(group) { return }
  order = @order
  if @kept.size < @top {
    @kept.push(group, (a, b) => is_below(order, a, b))
  } else {
    @kept.replace_first(group, (a, b) => is_below(order, a, b))
  }

  if @kept.size == @top and @kept.peek() is some(lowest) { @cutoff = place(order, lowest) }
}

pub fn Ranking.join(edit self, other: Ranking) {
  for group in other.kept.unordered() { @offer(group) }
}

// Returns the groups that were kept, highest first.
pub fn Ranking.best(self) -> List<Group> {
  @kept.unordered().sorted_by(group => place(@order, group))
}

fn is_below(order: Order, a: Group, b: Group) -> Bool { place(order, a) > place(order, b) }

// Ties go to more starts, and then the smaller pattern.
inline fn place(order: Order, group: Group) -> Place {
  score = match order {
    :starts => group.starts()
    :period => group.cycle.period
    :lead_in => group.lead_in
    :beat => group.cycle.beat
  }

  (-score, -group.starts(), group.cycle.pattern)
}
