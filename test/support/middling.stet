// Checks the built program's reports against the model, on a ring that's small enough for it.
import ./beats { ranked_by_beat, summary_of_beats, with_beats }
import ./model { Ending, Model }
import ./printed { Beats, Row, Summary }
import ./program { check }
import ./rows { check_rows }

const top = 500

// `--all` goes through the groups in one way, and the totals and rankings in another.
pub fn check_against_model(rule: Int, lamps: Int) {
  model = Model.new(rule, lamps)
  groups = groups_of(model)
  summary = summary_of(model, groups)
  check_report(model, "--all", summary, groups)

  var ranked = groups.sorted_by(row => -row.starts)
  check_report(model, "", summary, ranked.first_items(10))
  check_report(
    model,
    "--top {top} --sort lead-in",
    summary,
    ranked.sorted_by(row => -row.lead_in).first_items(top),
  )
  check_report(
    model,
    "--top {top} --sort period",
    summary,
    ranked.sorted_by(row => -row.period).first_items(top),
  )
  check_ungrouped(model, summary)
  check_dark(model, summary)

  timed = with_beats(rule, lamps, groups)
  check_report(model, "--all --lively 4", summary, timed, summary_of_beats(timed, 4))
  check_report(
    model,
    "--top {top} --sort beat",
    summary,
    ranked_by_beat(timed).first_items(top),
    summary_of_beats(timed, 20),
  )
}

fn check_report(model: Model, options: Str, summary: Summary, rows: [Row], beats: Beats? = none) {
  arguments = "{model.rule} {model.lamps} {options}"
  report = program.report(arguments)
  check(arguments, "{summary}", report.summary == summary)
  check(arguments, beats.map(it => "{it}") else "no beats", report.beats == beats)
  check_rows(arguments, model.lamps, report.rows, rows)
  for row in report.rows {
    check(arguments, "a slowest start in {row}", shows_slowest(model, row))
  }
}

// A cycle may be drawn by any of its patterns here, so only the order of the counts is known.
fn check_ungrouped(model: Model, summary: Summary) {
  arguments = "{model.rule} {model.lamps} --top {top} --ungrouped"
  report = program.report(arguments)
  check(arguments, "{summary}", report.summary == summary)
  most_starts = model.endings.map(ending => ending.starts).sorted().reversed()
  check(
    arguments,
    "the largest basins",
    report.rows.map(row => row.starts) == most_starts.first_items(top),
  )

  var listed = Set<u32>()
  for row in report.rows {
    fate = model.fate(row.on)
    expected = Row { ..row_of(model.endings[fate.ending], 1), on: row.on, slowest: row.slowest }
    check(arguments, "a new cycle in {row}", fate.lead_in == 0 and listed.add(fate.ending))
    check(arguments, "{expected}", row == expected)
    check(arguments, "a slowest start in {row}", shows_slowest(model, row))
  }
}

fn check_dark(model: Model, summary: Summary) {
  arguments = "{model.rule} {model.lamps} --top 0 --dark"
  report = program.report(arguments)
  dark = model.endings.sum(it => if it.period == 1 and it.smallest == 0 { it.starts } else { 0 })
  check(arguments, "{summary}", report.summary == summary)
  check(arguments, "{dark} dark starts", report.dark == dark)
}

// The start has to take the row's lead-in, and to reach the very cycle that's drawn.
fn shows_slowest(model: Model, row: Row) -> Bool {
  some(start) = row.slowest else return row.lead_in == 0
  model.fate(start).lead_in == row.lead_in and model.fate(start).ending == model.fate(row.on).ending
}

// Returns a row for each group, in order. Its slowest start is the smallest of any copy's.
fn groups_of(model: Model) -> List<Row> {
  var rows = List<Row>()
  for ending in model.endings {
    numbers = model.rotations(ending.smallest).map(rotated => model.fate(rotated).ending)
    if numbers.any(number => model.endings[number].smallest < ending.smallest) { continue }
    slowest = if ending.lead_in == 0 {
      none
    } else {
      numbers.map(number => model.endings[number].slowest).min()
    }

    rows.push(Row { ..row_of(ending, Set.of(numbers).size), slowest })
  }

  rows.sorted_by(row => row.on)
}

fn row_of(ending: Ending, copies: Int) -> Row {
  Row {
    starts: ending.starts * copies,
    cycles: copies,
    starts_each: ending.starts,
    period: ending.period,
    lead_in: ending.lead_in,
    on: ending.smallest,
    slowest: none,
  }
}

// The totals come from the single cycles, so they show if grouping has changed any.
fn summary_of(model: Model, groups: [Row]) -> Summary {
  endings = model.endings
  slowest = groups.min_by(row => (-row.lead_in, row.on)) else panic("there's a cycle")
  Summary {
    on_cycles: endings.sum(ending => ending.period),
    unreachable: model.unreachable,
    first_unreachable: model.first_unreachable,
    frozen: endings.sum(ending => if ending.period == 1 { ending.starts } else { 0 }),
    cycles: endings.size,
    groups: groups.size,
    longest_period: endings.map(ending => ending.period).max() else panic("there's a cycle"),
    longest_lead_in: endings.map(ending => ending.lead_in).max() else panic("there's a cycle"),
    slowest: slowest.slowest,
  }
}
