// Maps a ring, and puts what was found into words.
import io
import parallel
import ./atlas { Atlas }
import ./group { Group, Unreachable }
import ./ranking { Order, Top }
import ./ring { Pattern, Ring }
import ./survey { Survey }
import ./totals { Totals }

// Which rows the table has, and whether each is a group or a single cycle.
pub data Listing { rows: Rows, is_grouped: Bool }

// Sorting all the rows would take too much memory, so they come in the atlas's order.
pub type Rows = leading(Top, Order) | all

pub fn write(ring: Ring, listing: Listing, add: fn([u8]) fails io.Error) {
  atlas = Atlas.new(ring)
  (top, order) = if listing.rows is :leading(count, by) { (count, by) } else { (0, Order.starts) }
  Survey { totals, leaders } = Survey.of(ring, atlas, top, order, listing.is_grouped)

  // Slowest starts take a search, so they're all asked for at once. The last is the summary's.
  rows = leaders.best()
  var wanted = copy rows
  if totals.slowest is some(group) { wanted.push(group) }
  slowest = atlas.slowest_starts(wanted)

  var table = Table.new(ring, totals)
  add("{summary(ring, totals, atlas.unreachable, slowest.get(rows.size))}\n{table.heading()}")
  if listing.rows is :all {
    atlas.each_group((group, start) => {
      survey.each_row(
        ring,
        listing.is_grouped,
        group,
        row => add(table.row(row, aimed(ring, row, start))),
      )
    })
  } else {
    starts = parallel.filled_by(rows.size, at => aimed(ring, rows[at], slowest[at]))
    for at, row in rows { add(table.row(row, starts[at])) }
  }

  add(table.ending(totals))
}

// Rotates a group's slowest start so that it reaches this row's cycle.
fn aimed(ring: Ring, row: Group, slowest: Pattern) -> Pattern? {
  if row.lead_in == 0 { return none }
  start = row.cycle.aim(ring, slowest, row.lead_in)
    else panic("a slowest start takes the longest lead-in")
  start
}

fn summary(ring: Ring, totals: Totals, unreachable: Unreachable, slowest: Pattern?) -> Text {
  example = unreachable.smallest.map(pattern => ", such as {ring.draw(pattern)}") else ""
  from = slowest.map(pattern => ", from {ring.draw(pattern)}") else ""
  """
    Rule {ring.rule} on a ring of {ring.lamps.with_noun("lamp", "lamps")}

    Patterns         {ring.pattern_count().with_commas()}
    On a cycle       {count_and_share(ring, totals.on_cycles)}
    Unreachable      {count_and_share(ring, unreachable.count)}{example}
    End up frozen    {count_and_share(ring, totals.freezing)}
    Cycles           {totals.cycles.with_commas()}, or {totals.groups.with_commas()} with rotations grouped
    Longest period   {steps(totals.longest_period)}
    Longest lead-in  {steps(totals.longest_lead_in())}{from}

    """
}

// Writes a row at a time, and counts what it has listed.
type Table { ring: Ring, columns: List<Column>, listed: Totals = Totals {} }

data Column { title: Text, width: Int }

// The totals give each column's widest number, so the rows needn't be kept to measure them.
fn Table.new(ring: Ring, totals: Totals) -> Table {
  columns = [
    ("share", share(ring, totals.starts)),
    ("starts", totals.starts.with_commas()),
    ("cycles", totals.cycles.with_commas()),
    ("starts each", totals.starts.with_commas()),
    ("period", totals.longest_period.with_commas()),
    ("lead-in", totals.longest_lead_in().with_commas()),
    ("on the cycle", ring.draw(0)),
    ("slowest start", ring.draw(0)),
  ].map(((title, widest)) => Column { title, width: max(title.size, widest.size) })
  Table { ring, columns }
}

fn Table.heading(self) -> Text { "{@line(@columns.map(column => column.title))}\n" }

fn Table.row(edit self, group: Group, slowest: Pattern?) -> Text {
  @listed.add(group)
  cycle = group.cycle
  cells = [
    share(@ring, group.starts()),
    group.starts().with_commas(),
    cycle.copies.with_commas(),
    group.starts_each.with_commas(),
    cycle.period.with_commas(),
    group.lead_in.with_commas(),
    @ring.draw(cycle.pattern),
    slowest.map(start => @ring.draw(start)) else "-",
  ]
  "{@line(cells)}\n"
}

// Returns a line for the cycles that weren't listed, if there are any, and one for the totals.
fn Table.ending(self, totals: Totals) -> Text {
  in_all = @sum_line(totals.starts, totals.cycles, "in all")
  if @listed.cycles == totals.cycles { return in_all }
  @sum_line(totals.starts - @listed.starts, totals.cycles - @listed.cycles, "not listed") + in_all
}

fn Table.sum_line(self, starts: Int, cycles: Int, label: Str) -> Text {
  "{@line([share(@ring, starts), starts.with_commas(), cycles.with_commas()])}  {label}\n"
}

fn Table.line(self, cells: [Text]) -> Text {
  var line = ""
  for at, cell in cells {
    if at > 0 { line.add("  ") }
    line.add(cell.pad_start(@columns[at].width))
  }

  line
}

fn steps(count: Int) -> Text {
  "{count.with_commas()} {if count == 1 { "step" } else { "steps" }}"
}

fn count_and_share(ring: Ring, count: Int) -> Text {
  "{count.with_commas()} ({share(ring, count)})"
}

// Rounds down, so that 100.00% means every pattern. Likewise, 0.00% means none.
fn share(ring: Ring, count: Int) -> Text {
  hundredths = count * 10_000 / ring.pattern_count()
  if hundredths == 0 and count > 0 { return "<0.01%" }
  "{hundredths / 100}.{(hundredths % 100).zero_pad(2)}%"
}
