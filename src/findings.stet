// Maps a ring, and checks what its report will say. src/report.stet puts that into words.
import parallel
import ./atlas { Atlas }
import ./cycle { Cycle }
import ./group { Group }
import ./liveliness { Bar }
import ./ranking { Order, Rows }
import ./ring { Pattern, Ring, all_dark }
import ./row { Row }
import ./survey { Survey }
import ./totals { Length, Totals }

pub type Findings {
  pub readonly atlas: Atlas,
  pub readonly totals: Totals,
  pub readonly slowest: Row?,  // the group with the longest lead-in, unless that's 0
  leading: List<Row>,
  rows: Rows,
  is_grouped: Bool,
}

pub fn Findings.of(ring: Ring, bar: Bar, rows: Rows, order: Order, is_grouped: Bool) -> Findings {
  atlas = Atlas.new(ring)
  top = if rows is :leading(count) { count } else { 0 }
  Survey { totals, leaders } = Survey.of(atlas, bar, top, order, is_grouped)
  (leading, slowest) = checked_rows(atlas, leaders.best(), is_grouped, totals.slowest)
  Findings { atlas, totals, slowest, leading, rows, is_grouped }
}

pub fn Findings.longest(self, length: Length) -> Int {
  length.of(survey.checked_longest(@atlas, @totals, length))
}

pub fn Findings.dark_starts(self) -> Int { @atlas.starts_frozen_at(all_dark) }

// Visits the rows that were asked for.
pub fn Findings.each_row<E>(self, visit: fn(Row) fails E) {
  match @rows {
    :leading(_) => for row in @leading { visit(row) }
    :all => @search_again(visit)
  }
}

// There can be too many rows to keep, so a second search finds them all, in the atlas's order.
fn Findings.search_again<E>(self, visit: fn(Row) fails E) {
  var visited = Totals.new(@totals.bar)
  @atlas.each_group((group, start) => {
    measured = @atlas.measure(group.cycle.pattern)
    survey.each_row(@atlas.ring, @is_grouped, group, listed => {
      visited.add(listed)
      visit(checked(@atlas.ring, measured, listed, @is_grouped, start))
    })
  })

  if not visited.agrees_with(@totals) { panic("the rows add up to the totals") }
}

// Returns the leaders' rows, and the slowest group's. They're made together for speed: their
// slowest starts take one search, and checking any of them can take millions of steps.
fn checked_rows(
  atlas: Atlas,
  leaders: [Group],
  is_grouped: Bool,
  slowest: Group?,
) -> (List<Row>, Row?) {
  starts = atlas.slowest_starts(if slowest is some(group) { leaders + [group] } else { leaders })
  (leaders_starts, slowest_start) = (starts[..leaders.size], starts.get(leaders.size))
  parallel.both_complete(
    () => parallel.filled_by(leaders.size, at => {
      row_of(atlas, leaders[at], is_grouped, leaders_starts[at])
    }),
    () => some(row_of(atlas, try slowest, is_grouped: true, start: try slowest_start)),
  )
}

fn row_of(atlas: Atlas, group: Group, is_grouped: Bool, start: Pattern) -> Row {
  checked(atlas.ring, atlas.measure(group.cycle.pattern), group, is_grouped, start)
}

fn checked(ring: Ring, measured: Cycle, group: Group, is_grouped: Bool, slowest: Pattern) -> Row {
  proved require measured.is_measured(ring)

  Row.checked(ring, measured, group, is_grouped, slowest)
    else panic("a row has its cycle's period, beat and copies, and a lead-in that fits its starts")
}
