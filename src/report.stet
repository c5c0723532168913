// Puts the findings about one rule into words.
import io
import ./findings { Findings }
import ./liveliness { Bar }
import ./ranking { Order, Rows }
import ./ring { Ring }
import ./row { Row }
import ./totals { Totals }

// What a report on one rule shows.
pub data Listing {
  rows: Rows,
  order: Order,      // of the leading rows. Ranking all of them would take too much memory.
  is_grouped: Bool,  // whether a row is a group or a single cycle
  bar: Bar,
  shows_beats: Bool,
  shows_dark: Bool,
}

pub fn write(ring: Ring, listing: Listing, add: fn([u8]) fails io.Error) {
  found = Findings.of(ring, listing.bar, listing.rows, listing.order, listing.is_grouped)
  var table = Table.new(ring, found.totals, listing.shows_beats)
  add(summary(found, listing.shows_beats, listing.shows_dark))
  add("\n{table.heading()}")
  found.each_row(row => add(table.row(row)))
  add(table.ending(found.totals))
}

fn summary(found: Findings, shows_beats: Bool, shows_dark: Bool) -> Text {
  (ring, unreachable) = (found.atlas.ring, found.atlas.unreachable)
  (totals, slowest) = (found.totals, found.slowest)
  example = unreachable.smallest.map(pattern => ", such as {ring.draw(pattern)}") else ""
  from = slowest?.slowest.map(start => ", from {ring.draw(start.name)}") else ""
  dark = if shows_dark {
    "\nEnd up dark      {count_and_share(ring, found.dark_starts())}"
  } else {
    ""
  }

  kinds = if shows_beats { moving_kinds(ring, totals) } else { "" }
  beat = if shows_beats { "\nLongest beat     {steps(found.longest(:beat))}" } else { "" }

  """
    Rule {ring.rule} on a ring of {ring.lamps.with_noun("lamp", "lamps")}

    Patterns         {ring.pattern_count().with_commas()}
    On a cycle       {count_and_share(ring, totals.on_cycles)}
    Unreachable      {count_and_share(ring, unreachable.count)}{example}
    End up frozen    {count_and_share(ring, totals.kinds.frozen)}{dark}{kinds}
    Cycles           {totals.cycles.with_commas()}, or {totals.groups.with_commas()} with rotations grouped
    Longest period   {steps(found.longest(:period))}{beat}
    Longest lead-in  {steps(slowest?.group.lead_in else 0)}{from}

    """
}

// The lines that follow the frozen starts.
fn moving_kinds(ring: Ring, totals: Totals) -> Text {
  """

    End up sliding   {count_and_share(ring, totals.kinds.sliding)}
    End up brief     {count_and_share(ring, totals.kinds.brief)}
    End up lively    {count_and_share(ring, totals.kinds.lively)}, with a beat of {steps(totals.bar)} or more
    """
}

// Writes a row at a time, and counts what it has listed.
type Table { ring: Ring, columns: List<Column>, listed_starts: Int = 0, listed_cycles: Int = 0 }

data Column { title: Text, width: Int, is_shown: Bool }

// The totals give each column's widest number, so the rows needn't be kept to measure them.
fn Table.new(ring: Ring, totals: Totals, shows_beats: Bool) -> Table {
  columns = [
    ("share", share(ring, totals.starts)),
    ("starts", totals.starts.with_commas()),
    ("cycles", totals.cycles.with_commas()),
    ("starts each", totals.starts.with_commas()),
    ("period", totals.longest(:period).with_commas()),
    ("beat", totals.longest(:beat).with_commas()),
    ("lead-in", totals.longest_lead_in().with_commas()),
    ("on the cycle", ring.draw(0)),
    ("slowest start", ring.draw(0)),
  ].map(((title, widest)) => {
    Column { title, width: max(title.size, widest.size), is_shown: shows_beats or title != "beat" }
  })

  Table { ring, columns }
}

fn Table.heading(self) -> Text { "{@line(@columns.map(column => column.title))}\n" }

fn Table.row(edit self, row: Row) -> Text {
  require row.ring == @ring

  (group, cycle) = (row.group, row.group.cycle)
  @listed_starts += group.starts()
  @listed_cycles += cycle.copies
  cells = [
    share(@ring, group.starts()),
    group.starts().with_commas(),
    cycle.copies.with_commas(),
    group.starts_each.with_commas(),
    cycle.period.with_commas(),
    Int(cycle.beat).with_commas(),
    group.lead_in.with_commas(),
    @ring.draw(cycle.pattern),
    row.slowest.map(start => @ring.draw(start.aimed)) else "-",
  ]
  "{@line(cells)}\n"
}

// Returns a line for the cycles that weren't listed, if there are any, and one for the totals.
fn Table.ending(self, totals: Totals) -> Text {
  in_all = @sum_line(totals.starts, totals.cycles, "in all")
  if @listed_cycles == totals.cycles { return in_all }
  @sum_line(totals.starts - @listed_starts, totals.cycles - @listed_cycles, "not listed") + in_all
}

fn Table.sum_line(self, starts: Int, cycles: Int, label: Str) -> Text {
  "{@line([share(@ring, starts), starts.with_commas(), cycles.with_commas()])}  {label}\n"
}

fn Table.line(self, cells: [Text]) -> Text {
  var line = ""
  for at, cell in cells {
    column = @columns[at]
    if not column.is_shown { continue }
    if at > 0 { line.add("  ") }
    for _ in cell.size..column.width { line.push(' ') }
    line.add(cell)
  }

  line
}

pub fn steps(count: Int) -> Text {
  "{count.with_commas()} {if count == 1 { "step" } else { "steps" }}"
}

fn count_and_share(ring: Ring, count: Int) -> Text {
  "{count.with_commas()} ({share(ring, count)})"
}

// Rounds down, so that 100.00% means every pattern. Likewise, 0.00% means none.
pub fn share(ring: Ring, count: Int) -> Text {
  hundredths = count * 10_000 / ring.pattern_count()
  if hundredths == 0 and count > 0 { return "<0.01%" }
  "{hundredths / 100}.{(hundredths % 100).zero_pad(2)}%"
}
