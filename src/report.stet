// Maps a ring, and puts what was found into words.
import io
import ./atlas { Atlas, Group, Unreachable }
import ./ranking { Order, Ranking, Top }
import ./ring { Ring }
import ./totals { Totals }

// Which cycles the table lists.
pub data Listing { top: Top, order: Order }

pub fn write(ring: Ring, listing: Listing, add: fn([u8]) fails io.Error) {
  atlas = Atlas.new(ring)
  var totals = Totals {}, ranking = Ranking.new(listing.top, listing.order)
  atlas.each_group(group => {
    totals.add(group)
    ranking.offer(group)
  })

  if totals.starts != ring.pattern_count() { panic("every pattern reaches exactly one cycle") }

  add(summary(ring, totals, atlas.unreachable))
  var table = Table.new(ring, totals)
  add("\n{table.heading()}")
  for group in ranking.best() { add(table.row(group)) }
  add(table.ending(totals))
}

fn summary(ring: Ring, totals: Totals, unreachable: Unreachable) -> Text {
  example = unreachable.smallest.map(pattern => ", such as {ring.draw(pattern)}") else ""
  slowest = totals.slowest.map(pattern => ", from {ring.draw(pattern)}") else ""
  """
    Rule {ring.rule} on a ring of {ring.lamps.with_noun("lamp", "lamps")}

    Patterns         {ring.pattern_count().with_commas()}
    On a cycle       {count_and_share(ring, totals.on_cycles)}
    Unreachable      {count_and_share(ring, unreachable.count)}{example}
    End up frozen    {count_and_share(ring, totals.freezing)}
    Cycles           {totals.cycles.with_commas()}, or {totals.groups.with_commas()} with rotations grouped
    Longest period   {steps(totals.longest_period)}
    Longest lead-in  {steps(totals.longest_lead_in)}{slowest}

    """
}

// Writes a row at a time, and counts what it has listed.
type Table { ring: Ring, columns: List<Column>, listed: Totals = Totals {} }

data Column { title: Text, width: Int }

// The totals give each column's widest number, so the rows needn't be kept to measure them.
fn Table.new(ring: Ring, totals: Totals) -> Table {
  columns = [
    ("share", share(ring, totals.starts)),
    ("starts", totals.starts.with_commas()),
    ("cycles", totals.cycles.with_commas()),
    ("starts each", totals.starts.with_commas()),
    ("period", totals.longest_period.with_commas()),
    ("lead-in", totals.longest_lead_in.with_commas()),
    ("on the cycle", ring.draw(0)),
    ("slowest start", ring.draw(0)),
  ].map(((title, widest)) => Column { title, width: max(title.size, widest.size) })
  Table { ring, columns }
}

fn Table.heading(self) -> Text { "{@line(@columns.map(column => column.title))}\n" }

fn Table.row(edit self, group: Group) -> Text {
  @listed.add(group)
  cycle = group.cycle
  cells = [
    share(@ring, group.starts()),
    group.starts().with_commas(),
    cycle.copies.with_commas(),
    group.starts_each.with_commas(),
    cycle.period.with_commas(),
    group.lead_in.with_commas(),
    @ring.draw(cycle.pattern),
    if group.lead_in == 0 { "-" } else { @ring.draw(cycle.aim(@ring, group.slowest)) },
  ]
  "{@line(cells)}\n"
}

// Returns a line for the cycles that weren't listed, if there are any, and one for the totals.
fn Table.ending(self, totals: Totals) -> Text {
  in_all = @sum_line(totals.starts, totals.cycles, "in all")
  if @listed.cycles == totals.cycles { return in_all }
  @sum_line(totals.starts - @listed.starts, totals.cycles - @listed.cycles, "not listed") + in_all
}

fn Table.sum_line(self, starts: Int, cycles: Int, label: Str) -> Text {
  "{@line([share(@ring, starts), starts.with_commas(), cycles.with_commas()])}  {label}\n"
}

fn Table.line(self, cells: [Text]) -> Text {
  var line = ""
  for at, cell in cells {
    if at > 0 { line.add("  ") }
    line.add(cell.pad_start(@columns[at].width))
  }

  line
}

fn steps(count: Int) -> Text {
  "{count.with_commas()} {if count == 1 { "step" } else { "steps" }}"
}

fn count_and_share(ring: Ring, count: Int) -> Text {
  "{count.with_commas()} ({share(ring, count)})"
}

// Rounds down, so that 100.00% means every pattern. Likewise, 0.00% means none.
fn share(ring: Ring, count: Int) -> Text {
  hundredths = count * 10_000 / ring.pattern_count()
  if hundredths == 0 and count > 0 { return "<0.01%" }
  "{hundredths / 100}.{(hundredths % 100).zero_pad(2)}%"
}
