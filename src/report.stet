// Maps a ring, and puts what was found into words.
import io
import ./atlas { Atlas, Group, Unreachable }
import ./ranking { Order, Ranking, Top }
import ./ring { Ring }
import ./totals { Totals }

// Which rows the table has, and whether each is a group or a single cycle.
pub data Listing { rows: Rows, is_grouped: Bool }

// Sorting all the rows would take too much memory, so they come in the atlas's order.
pub type Rows = leading(Top, Order) | all

pub fn write(ring: Ring, listing: Listing, add: fn([u8]) fails io.Error) {
  atlas = Atlas.new(ring)
  var totals = Totals {}
  var ranking: Ranking? = if listing.rows is :leading(top, order) {
    Ranking.new(top, order)
  } else {
    none
  }

  atlas.each_group(group => {
    totals.add(group)
    if edit ranking is some(leaders) { offer_rows(edit leaders, ring, listing, group) }
  })

  if totals.starts != ring.pattern_count() { panic("every pattern reaches exactly one cycle") }

  var table = Table.new(ring, totals)
  add("{summary(ring, totals, atlas.unreachable)}\n{table.heading()}")
  if ranking is some(leaders) {
    for row in leaders.best() { add(table.row(row)) }
  } else {
    atlas.each_group(group => each_row(ring, listing, group, row => add(table.row(row))))
  }

  add(table.ending(totals))
}

fn offer_rows(edit ranking: Ranking, ring: Ring, listing: Listing, group: Group) {
  // No copy ranks above the first, so most groups needn't be taken apart.
  if listing.is_grouped or ranking.would_keep(group.single(ring, 0)) {
    each_row(ring, listing, group, row => ranking.offer(row))
  }
}

inline fn each_row<E>(ring: Ring, listing: Listing, group: Group, visit: fn(Group) fails E) {
  if listing.is_grouped {
    visit(group)
  } else {
    for number in 0..group.cycle.copies { visit(group.single(ring, number)) }
  }
}

fn summary(ring: Ring, totals: Totals, unreachable: Unreachable) -> Text {
  example = unreachable.smallest.map(pattern => ", such as {ring.draw(pattern)}") else ""
  slowest = totals.slowest.map(pattern => ", from {ring.draw(pattern)}") else ""
  """
    Rule {ring.rule} on a ring of {ring.lamps.with_noun("lamp", "lamps")}

    Patterns         {ring.pattern_count().with_commas()}
    On a cycle       {count_and_share(ring, totals.on_cycles)}
    Unreachable      {count_and_share(ring, unreachable.count)}{example}
    End up frozen    {count_and_share(ring, totals.freezing)}
    Cycles           {totals.cycles.with_commas()}, or {totals.groups.with_commas()} with rotations grouped
    Longest period   {steps(totals.longest_period)}
    Longest lead-in  {steps(totals.longest_lead_in)}{slowest}

    """
}

// Writes a row at a time, and counts what it has listed.
type Table { ring: Ring, columns: List<Column>, listed: Totals = Totals {} }

data Column { title: Text, width: Int }

// The totals give each column's widest number, so the rows needn't be kept to measure them.
fn Table.new(ring: Ring, totals: Totals) -> Table {
  columns = [
    ("share", share(ring, totals.starts)),
    ("starts", totals.starts.with_commas()),
    ("cycles", totals.cycles.with_commas()),
    ("starts each", totals.starts.with_commas()),
    ("period", totals.longest_period.with_commas()),
    ("lead-in", totals.longest_lead_in.with_commas()),
    ("on the cycle", ring.draw(0)),
    ("slowest start", ring.draw(0)),
  ].map(((title, widest)) => Column { title, width: max(title.size, widest.size) })
  Table { ring, columns }
}

fn Table.heading(self) -> Text { "{@line(@columns.map(column => column.title))}\n" }

fn Table.row(edit self, group: Group) -> Text {
  @listed.add(group)
  cycle = group.cycle
  cells = [
    share(@ring, group.starts()),
    group.starts().with_commas(),
    cycle.copies.with_commas(),
    group.starts_each.with_commas(),
    cycle.period.with_commas(),
    group.lead_in.with_commas(),
    @ring.draw(cycle.pattern),
    if group.lead_in == 0 { "-" } else { @ring.draw(cycle.aim(@ring, group.slowest)) },
  ]
  "{@line(cells)}\n"
}

// Returns a line for the cycles that weren't listed, if there are any, and one for the totals.
fn Table.ending(self, totals: Totals) -> Text {
  in_all = @sum_line(totals.starts, totals.cycles, "in all")
  if @listed.cycles == totals.cycles { return in_all }
  @sum_line(totals.starts - @listed.starts, totals.cycles - @listed.cycles, "not listed") + in_all
}

fn Table.sum_line(self, starts: Int, cycles: Int, label: Str) -> Text {
  "{@line([share(@ring, starts), starts.with_commas(), cycles.with_commas()])}  {label}\n"
}

fn Table.line(self, cells: [Text]) -> Text {
  var line = ""
  for at, cell in cells {
    if at > 0 { line.add("  ") }
    line.add(cell.pad_start(@columns[at].width))
  }

  line
}

fn steps(count: Int) -> Text {
  "{count.with_commas()} {if count == 1 { "step" } else { "steps" }}"
}

fn count_and_share(ring: Ring, count: Int) -> Text {
  "{count.with_commas()} ({share(ring, count)})"
}

// Rounds down, so that 100.00% means every pattern. Likewise, 0.00% means none.
fn share(ring: Ring, count: Int) -> Text {
  hundredths = count * 10_000 / ring.pattern_count()
  if hundredths == 0 and count > 0 { return "<0.01%" }
  "{hundredths / 100}.{(hundredths % 100).zero_pad(2)}%"
}
