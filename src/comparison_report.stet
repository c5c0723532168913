// Compares rules, and puts the ranking into words.
import ./comparison { Entry, Order }
import ./liveliness { Bar }
import ./ranking { Rows }
import ./report { share, steps }
import ./ring { Lamps, Ring }

pub data Request {
  lamps: Lamps,
  rules: List<u8>,
  bar: Bar,
  order: Order,
  rows: Rows,
  shows_dark: Bool,
}

const headings: List<Text> = [
  "rule", "share", "lively", "brief", "sliding", "frozen", "longest beat", "longest lead-in",
  "twins",
]

// The dark column, if it's shown, comes straight after the frozen one.
const dark_column = 6

pub fn text(request: Request) -> Text {
  lamps = request.lamps
  entries = comparison.ranked(lamps, request.rules, request.bar, request.order, request.shows_dark)
  listed = match request.rows {
    :leading(top) => entries.first_items(top)
    :all => entries[..]
  }

  compared = rule_count(entries)
  patterns = (1 << lamps).with_commas()
  var heading = copy headings
  if request.shows_dark { heading.insert(dark_column, "dark") }
  """
    {compared.with_noun("rule", "rules")} on a ring of {lamps.with_noun("lamp", "lamps")}, with {patterns} patterns
    Lively means a beat of {steps(request.bar)} or more

    {lined_up(heading, listed.map(entry => cells(lamps, entry)))}
    Rules listed: {rule_count(listed)} of {compared}

    """
}

fn rule_count(entries: [Entry]) -> Int { entries.sum(entry => entry.twins.count()) }

fn cells(lamps: Lamps, entry: Entry) -> List<Text> {
  Entry { twins, kinds, dark, longest_beat, longest_lead_in } = entry
  var row: List<Text> = [
    "{twins.rule}",
    share(Ring { rule: twins.rule, lamps }, kinds.lively),
    kinds.lively.with_commas(),
    kinds.brief.with_commas(),
    kinds.sliding.with_commas(),
    kinds.frozen.with_commas(),
    longest_beat.with_commas(),
    longest_lead_in.with_commas(),
    if twins.others.is_empty() { "-" } else { twins.others.map(rule => "{rule}").join(" ") },
  ]

  if dark is some(count) { row.insert(dark_column, count.with_commas()) }
  row
}

// Aligns each column to the right, apart from the last, which isn't padded.
fn lined_up(take heading: List<Text>, take rows: List<List<Text>>) -> Text {
  last = heading.size - 1
  rows.insert(0, heading)
  for at in 0..last {
    width = rows.map(row => row[at].size).max() else panic("there's a heading")
    for edit row in rows { row[at] = row[at].pad_start(width) }
  }

  rows.map(row => "{row.join("  ")}\n").join("")
}
