// Reads back what the program prints, for the scripts and for the tests in src/command/. It goes by
// the labels and the headings, and panics if one is missing or out of order.

// One rule's report. `dark` and `beats` are there only if they were printed.
pub data Report {
  summary: Summary,
  dark: Int?,
  beats: Beats?,
  rows: List<Row>,
  summary_lines: List<Text>,  // all that comes before the table
  last_line: Text,
}

pub data Summary {
  on_cycles: Int,
  unreachable: Int,
  first_unreachable: Int?,
  frozen: Int,
  cycles: Int,
  groups: Int,
  longest_period: Int,
  longest_lead_in: Int,
  slowest: Int?,
}

// What the summary gains when it shows beats.
pub data Beats { sliding: Int, brief: Int, lively: Int, longest: Int }

pub data Row {
  starts: Int,
  cycles: Int,
  starts_each: Int,
  period: Int,
  beat: Int? = none,
  lead_in: Int,
  on: Int,
  slowest: Int?,
}

pub data Comparison { first_line: Text, rows: List<Compared>, last_line: Text }

// A row of a comparison. `rules` has its first rule, and then that rule's twins.
pub data Compared { rules: List<Int>, figures: Figures, dark: Int? }

// What both a comparison and a report with beats say about a rule.
pub data Figures { lively: Int, brief: Int, sliding: Int, frozen: Int, beat: Int, lead_in: Int }

pub fn Report.read(output: Str) -> Report {
  [title, summary, table] = paragraphs(output) else panic("a report has three paragraphs")
  labels = summary.map(line => cells(line)[0])
  var fields = Fields.of(labels, summary.map(line => cells(line)[1]))
  _ = fields.next("Patterns")
  on_cycles = fields.next_number("On a cycle")
  unreachable = fields.next_words("Unreachable")
  frozen = fields.next_number("End up frozen")
  dark = fields.next_number_if("End up dark")
  kinds = ["sliding", "brief", "lively"].filter_map(kind => fields.next_number_if("End up {kind}"))
  cycles = fields.next_words("Cycles")
  longest_period = fields.next_number("Longest period")
  longest_beat = fields.next_number_if("Longest beat")
  lead_in = fields.next_words("Longest lead-in")

  headings = cells(table[0])
  rows =
    table[1..].filter(line => not line.ends_with("not listed") and not line.ends_with("in all"))
  Report {
    summary: Summary {
      on_cycles,
      unreachable: number(unreachable[0]),
      first_unreachable: unreachable.get(4).map(drawing => pattern(drawing)),
      frozen,
      cycles: number(cycles[0]),
      groups: number(cycles[2]),
      longest_period,
      longest_lead_in: number(lead_in[0]),
      slowest: lead_in.get(3).map(drawing => pattern(drawing)),
    },
    dark,
    beats: match (kinds[..], longest_beat) {
      ([], none) => none
      ([sliding, brief, lively], some(longest)) => Beats { sliding, brief, lively, longest }
      else => panic("the lines about beats come together")
    },
    rows: rows.map(line => Row.read(Fields.of(headings, cells(line)))),
    summary_lines: (title + summary).map(line => "{line}"),
    last_line: table[table.size - 1],
  }
}

pub fn Report.figures(self) -> Figures {
  Beats { sliding, brief, lively, longest } = @beats else panic("the report shows beats")
  Summary { frozen, longest_lead_in, .. } = @summary
  Figures { lively, brief, sliding, frozen, beat: longest, lead_in: longest_lead_in }
}

fn Row.read(take fields: Fields) -> Row {
  _ = fields.next("share")
  Row {
    starts: fields.next_number("starts"),
    cycles: fields.next_number("cycles"),
    starts_each: fields.next_number("starts each"),
    period: fields.next_number("period"),
    beat: fields.next_number_if("beat"),
    lead_in: fields.next_number("lead-in"),
    on: pattern(fields.next("on the cycle")),
    slowest: match fields.next("slowest start") {
      "-" => none
      drawing => pattern(drawing)
    },
  }
}

pub fn Comparison.read(output: Str) -> Comparison {
  [title, table, ending] = paragraphs(output) else panic("a comparison has three paragraphs")
  headings = cells(table[0])
  Comparison {
    first_line: title[0],
    rows: table[1..].map(line => Compared.read(Fields.of(headings, cells(line)))),
    last_line: ending[ending.size - 1],
  }
}

fn Compared.read(take fields: Fields) -> Compared {
  rule = fields.next_number("rule")
  _ = fields.next("share")
  lively = fields.next_number("lively")
  brief = fields.next_number("brief")
  sliding = fields.next_number("sliding")
  frozen = fields.next_number("frozen")
  dark = fields.next_number_if("dark")
  beat = fields.next_number("longest beat")
  lead_in = fields.next_number("longest lead-in")
  twins = fields.next_words("twins").filter(word => word != "-").map(word => number(word))
  Compared {
    rules: [rule] + twins,
    figures: Figures { lively, brief, sliding, frozen, beat, lead_in },
    dark,
  }
}

// A summary's lines or a row's cells, with their labels. They're read from first to last.
type Fields { labels: [Str], values: List<Str>, done: Size = 0 }

fn Fields.of(labels: [Str], take values: List<Str>) -> Fields {
  if labels.size != values.size { panic("each value has a label") }
  Fields { labels, values }
}

fn Fields.next(edit self, label: Str) -> Text {
  if @labels.get(@done) != label { panic("the labels are in their usual order") }
  @done += 1
  @values[@done - 1]
}

fn Fields.next_words(edit self, label: Str) -> List<Text> {
  @next(label).words().map(word => "{word}")
}

// Returns the number that the next value begins with.
fn Fields.next_number(edit self, label: Str) -> Int { number(@next(label).cut(' ').0) }

fn Fields.next_number_if(edit self, label: Str) -> Int? {
  if @labels.get(@done) == label { @next_number(label) } else { none }
}

fn paragraphs(output: Str) -> List<List<Str>> { output.split_text("\n\n").map(it => it.lines()) }

// Cells are two spaces apart or more, and the words within one are a space apart.
fn cells(line: Str) -> List<Str> {
  line.split_text("  ").map(cell => cell.trim()).filter(cell => not cell.is_empty())
}

fn number(word: Str) -> Int { word.replace(",", "").to_int() else panic("not a number") }

fn pattern(drawing: Str) -> Int {
  drawing.replace("#", "1").replace(".", "0").parse_digits(2) else panic("not a pattern")
}
