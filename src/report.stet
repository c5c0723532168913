// Puts the findings about one rule into words.
import io
import ./findings { Findings }
import ./layout { Layout, share, steps }
import ./liveliness { Bar }
import ./ranking { Order, Rows }
import ./ring { Ring }
import ./row { Row }
import ./totals { Totals }

// What a report on one rule shows.
pub data Listing {
  rows: Rows,
  order: Order,      // of the leading rows. Ranking all of them would take too much memory.
  is_grouped: Bool,  // whether a row is a group or a single cycle
  bar: Bar,
  shows_beats: Bool,
  shows_dark: Bool,
}

pub fn write(ring: Ring, listing: Listing, add: fn([u8]) fails io.Error) {
  found = Findings.of(ring, listing.bar, listing.rows, listing.order, listing.is_grouped)
  title = "Rule {ring.rule} on a ring of {ring.lamps.with_noun("lamp", "lamps")}"
  var table = Table.new(ring, found.totals, listing.shows_beats)
  add("{title}\n\n{summary(found, listing).join("\n")}\n\n{table.heading()}")
  found.each_row(row => add(table.row(row)))
  add(table.ending(found.totals))
}

fn summary(found: Findings, listing: Listing) -> List<Text> {
  (ring, unreachable) = (found.atlas.ring, found.atlas.unreachable)
  Totals { on_cycles, kinds, cycles, groups, bar, .. } = found.totals
  example = unreachable.smallest.map(pattern => ", such as {ring.draw(pattern)}") else ""
  from = found.slowest?.slowest.map(start => ", from {ring.draw(start.name)}") else ""

  var lines = List<Text>()
  lines.push("Patterns         {ring.pattern_count().with_commas()}")
  lines.push("On a cycle       {count_and_share(ring, on_cycles)}")
  lines.push("Unreachable      {count_and_share(ring, unreachable.count)}{example}")
  lines.push("End up frozen    {count_and_share(ring, kinds.frozen)}")
  if listing.shows_dark {
    lines.push("End up dark      {count_and_share(ring, found.dark_starts())}")
  }

  if listing.shows_beats {
    meaning = "with a beat of {steps(bar)} or more"
    lines.push("End up sliding   {count_and_share(ring, kinds.sliding)}")
    lines.push("End up brief     {count_and_share(ring, kinds.brief)}")
    lines.push("End up lively    {count_and_share(ring, kinds.lively)}, {meaning}")
  }

  grouped = "{groups.with_commas()} with rotations grouped"
  lines.push("Cycles           {cycles.with_commas()}, or {grouped}")
  lines.push("Longest period   {steps(found.longest(:period))}")
  if listing.shows_beats { lines.push("Longest beat     {steps(found.longest(:beat))}") }
  lines.push("Longest lead-in  {steps(found.slowest?.group.lead_in else 0)}{from}")
  lines
}

fn count_and_share(ring: Ring, count: Int) -> Text {
  "{count.with_commas()} ({share(ring, count)})"
}

table Column    | heading: Str {
  share         | "share"
  starts        | "starts"
  cycles        | "cycles"
  starts_each   | "starts each"
  period        | "period"
  beat          | "beat"
  lead_in       | "lead-in"
  on_cycle      | "on the cycle"
  slowest_start | "slowest start"
}

fn Column.cell(self, row: Row) -> Text {
  (ring, group, cycle) = (row.ring, row.group, row.group.cycle)
  match self {
    :share => share(ring, group.starts())
    :starts => group.starts().with_commas()
    :cycles => cycle.copies.with_commas()
    :starts_each => group.starts_each.with_commas()
    :period => cycle.period.with_commas()
    :beat => Int(cycle.beat).with_commas()
    :lead_in => group.lead_in.with_commas()
    :on_cycle => ring.draw(cycle.pattern)
    :slowest_start => row.slowest.map(start => ring.draw(start.aimed)) else "-"
  }
}

// The totals give each column's widest cell, so the rows needn't be kept to measure them.
fn Column.width(self, ring: Ring, totals: Totals) -> Int {
  widest = match self {
    :share => share(ring, totals.starts)
    :starts | :starts_each => totals.starts.with_commas()
    :cycles => totals.cycles.with_commas()
    :period => totals.longest(:period).with_commas()
    :beat => totals.longest(:beat).with_commas()
    :lead_in => totals.longest_lead_in().with_commas()
    :on_cycle | :slowest_start => ring.draw(0)
  }

  max(@heading.size, widest.size)
}

// Writes a row at a time, and counts what it has listed.
type Table { ring: Ring, layout: Layout<Column>, listed_starts: Int = 0, listed_cycles: Int = 0 }

fn Table.new(ring: Ring, totals: Totals, shows_beats: Bool) -> Table {
  shown = Column.all.filter(column => column != :beat or shows_beats)
  Table { ring, layout: Layout.new(shown, column => column.width(ring, totals)) }
}

fn Table.heading(self) -> Text { "{@layout.line(column => column.heading)}\n" }

fn Table.row(edit self, row: Row) -> Text {
  require row.ring == @ring

  @listed_starts += row.group.starts()
  @listed_cycles += row.group.cycle.copies
  "{@layout.line(column => column.cell(row))}\n"
}

// Returns a line for the cycles that weren't listed, if there are any, and one for the totals.
fn Table.ending(self, totals: Totals) -> Text {
  in_all = @sum_line(totals.starts, totals.cycles, "in all")
  if @listed_cycles == totals.cycles { return in_all }
  @sum_line(totals.starts - @listed_starts, totals.cycles - @listed_cycles, "not listed") + in_all
}

fn Table.sum_line(self, starts: Int, cycles: Int, label: Str) -> Text {
  sums = @layout.line(column => match column {
    :share => share(@ring, starts)
    :starts => starts.with_commas()
    :cycles => cycles.with_commas()
    else => ""
  })

  "{sums.trim_end()}  {label}\n"
}
