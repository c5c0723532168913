// Compares rules, and puts the ranking into words.
import ./comparison { Entry, Order }
import ./layout { Layout, share, steps }
import ./liveliness { Bar }
import ./ranking { Rows }
import ./ring { Lamps, Ring }

pub data Request {
  lamps: Lamps,
  rules: List<u8>,
  bar: Bar,
  order: Order,
  rows: Rows,
  shows_dark: Bool,
}

pub fn text(request: Request) -> Text {
  lamps = request.lamps
  entries = comparison.ranked(lamps, request.rules, request.bar, request.order, request.shows_dark)
  listed = match request.rows {
    :leading(top) => entries.first_items(top)
    :all => entries[..]
  }

  compared = rule_count(entries)
  patterns = (1 << lamps).with_commas()
  """
    {compared.with_noun("rule", "rules")} on a ring of {lamps.with_noun("lamp", "lamps")}, with {patterns} patterns
    Lively means a beat of {steps(request.bar)} or more

    {table_of(lamps, listed, request.shows_dark)}
    Rules listed: {rule_count(listed)} of {compared}

    """
}

fn rule_count(entries: [Entry]) -> Int { entries.sum(entry => entry.twins.count()) }

fn table_of(lamps: Lamps, entries: [Entry], shows_dark: Bool) -> Text {
  shown = Column.all.filter(column => column != :dark or shows_dark)
  layout = Layout.new(shown, column => column.width(lamps, entries))
  var lines = "{layout.line(column => column.heading)}\n"
  for entry in entries {
    lines.add("{layout.line(column => column.cell(lamps, entry))}\n")
  }

  lines
}

table Column      | heading: Str {
  rule            | "rule"
  share           | "share"
  lively          | "lively"
  brief           | "brief"
  sliding         | "sliding"
  frozen          | "frozen"
  dark            | "dark"
  longest_beat    | "longest beat"
  longest_lead_in | "longest lead-in"
  twins           | "twins"
}

fn Column.cell(self, lamps: Lamps, entry: Entry) -> Text {
  Entry { twins, kinds, dark, longest_beat, longest_lead_in } = entry
  match self {
    :rule => "{twins.rule}"
    :share => share(Ring { rule: twins.rule, lamps }, kinds.lively)
    :lively => kinds.lively.with_commas()
    :brief => kinds.brief.with_commas()
    :sliding => kinds.sliding.with_commas()
    :frozen => kinds.frozen.with_commas()
    :dark => (dark else panic("dark starts are counted if they're shown")).with_commas()
    :longest_beat => longest_beat.with_commas()
    :longest_lead_in => longest_lead_in.with_commas()
    :twins if twins.others.is_empty() => "-"
    :twins => twins.others.map(rule => "{rule}").join(" ")
  }
}

// The twins come last, and aren't padded.
fn Column.width(self, lamps: Lamps, entries: [Entry]) -> Int {
  if self == :twins { return 0 }
  var width = @heading.size
  for entry in entries { width = max(width, @cell(lamps, entry).size) }
  width
}
