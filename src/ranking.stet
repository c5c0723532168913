// Picks the leading groups out of a stream of them. There can be millions, so it keeps no others.
import ./atlas { Group }

// The limit keeps a ranking to a few megabytes.
pub type Top = Int where 0 <= it <= 100_000

pub type Order = starts | period | lead_in

// The heap's first group is the lowest that's kept.
pub type Ranking { top: Top, order: Order, kept: Heap<Group> }

pub fn Ranking.new(top: Top, order: Order) -> Ranking { Ranking { top, order, kept: Heap() } }

pub fn Ranking.would_keep(self, group: Group) -> Bool {
  @kept.size < @top or (@kept.peek() is some(lowest) and is_below(@order, lowest, group))
}

pub fn Ranking.offer(edit self, group: Group) {
  if not @would_keep(group) { return }
  order = @order
  if @kept.size < @top {
    @kept.push(group, (a, b) => is_below(order, a, b))
  } else {
    @kept.replace_first(group, (a, b) => is_below(order, a, b))
  }
}

// Returns the groups that were kept, highest first.
pub fn Ranking.best(self) -> List<Group> {
  @kept.unordered().sorted_by(group => place(@order, group))
}

fn is_below(order: Order, a: Group, b: Group) -> Bool { place(order, a) > place(order, b) }

// A smaller place is higher in the ranking. Ties go to more starts, and then the smaller pattern.
fn place(order: Order, group: Group) -> (Int, Int, u32) {
  score = match order {
    :starts => group.starts()
    :period => group.cycle.period
    :lead_in => group.lead_in
  }

  (-score, -group.starts(), group.cycle.pattern)
}
