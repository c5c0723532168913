// Reads back what's printed for generated rings, and checks its figures against the plain version
// and against each other.
import server/scenarios { run_command }
import /test/support/printed { Comparison, Figures, Report, Row }
import ../main { with_tool }
import ../plain
import ../ranking { Order }

type SmallRing = Int where 1 <= it <= 8
type LowBar = Int where 2 <= it <= 6
type SomeRules = List<u8> where 1 <= it.size <= 4

fn output_of(arguments: Str) -> Text {
  result = run_command(arguments)
  expect result.exit_code == 0 and result.stderr == ""
  result.stdout
}

fn report_of(arguments: Str) -> Report { Report.read(output_of(arguments)) }

test "all that's printed agrees with the plain version, grouped or not" (rule: u8, lamps: SmallRing)
    with scenarios {
  set_time_limit(120s)
  fates = plain.fates(rule, lamps)
  endings = plain.endings(fates)
  unreachable = plain.unreachable(rule, lamps)
  with_tool(() => {
    grouped = report_of("{rule} {lamps} --all")
    single = report_of("{rule} {lamps} --all --ungrouped")
    expect grouped.summary_lines == single.summary_lines and grouped.last_line == single.last_line
    for report in [grouped, single] {
      expect report.rows.sum(row => row.starts) == 1 << lamps
      expect report.rows.sum(row => row.cycles) == endings.size
      for row in report.rows {
        cycle = fates[row.on].cycle
        expect fates[row.on].lead_in == 0 and row.starts == row.cycles * row.starts_each
        expect endings.has(plain.Ending {
          cycle,
          period: row.period,
          starts: row.starts_each,
          lead_in: row.lead_in,
        })

        expect fates[row.slowest else row.on]
          == plain.Fate { cycle, period: row.period, lead_in: row.lead_in }
      }
    }

    expect single.rows.map(row => fates[row.on].cycle).sorted()
      == endings.map(ending => ending.cycle)

    summary = grouped.summary
    expect summary.on_cycles == fates.count(fate => fate.lead_in == 0)
    expect summary.frozen == fates.count(fate => fate.period == 1)
    expect summary.cycles == endings.size and summary.groups == grouped.rows.size
    expect summary.longest_period == fates.map(fate => fate.period).max()
    expect summary.longest_lead_in == fates.map(fate => fate.lead_in).max()
    expect summary.unreachable == unreachable.size
    expect summary.first_unreachable == unreachable.first()
    if unreachable.size > 0 {
      expect summary.slowest.map(start => fates[start].lead_in) == summary.longest_lead_in
    }
  })
}

test "the beats and the kinds agree with the plain version, and change nothing else" (
  rule: u8,
  lamps: SmallRing,
  bar: LowBar,
  is_grouped: Bool,
) with scenarios {
  set_time_limit(120s)
  plain.Figures { lively, brief, sliding, frozen, beat, lead_in } = plain.figures(rule, lamps, bar)
  arguments = "{rule} {lamps} --all {if is_grouped { "" } else { "--ungrouped" }}"
  with_tool(() => {
    report = report_of("{arguments} --lively {bar}")
    expect report.figures() == Figures { lively, brief, sliding, frozen, beat, lead_in }
    for row in report.rows { expect row.beat == plain.beat(rule, lamps, row.on) }

    without = report_of(arguments)
    expect without.rows == report.rows.map(row => Row { ..row, beat: none })
    expect without.summary_lines.all(line => report.summary_lines.has(line))
  })
}

test "the dark starts agree with the plain version, and change nothing else" (
  rule: u8,
  lamps: SmallRing,
  choice: u8,
) with scenarios {
  set_time_limit(120s)
  options = ["", "--top 0", "--all --ungrouped", "--lively 3", "--sort lead-in"]
  arguments = "{rule} {lamps} {options[choice % options.size]}"
  with_tool(() => {
    report = report_of("{arguments} --dark")
    expect report.dark == plain.frozen_at(plain.fates(rule, lamps), 0)

    summary_lines = report.summary_lines.filter(line => not line.starts_with("End up dark"))
    expect Report { ..report, dark: none, summary_lines } == report_of(arguments)
  })
}

test "the leading rows are the highest of all the rows" (
  rule: u8,
  lamps: SmallRing,
  top: u8,
  order: Order,
  is_grouped: Bool,
) with scenarios {
  set_time_limit(120s)
  arguments = "{rule} {lamps} {if is_grouped { "" } else { "--ungrouped" }}"
  with_tool(() => {
    beats = if order == :beat { "--lively 20" } else { "" }
    var rows = report_of("{arguments} --all {beats}").rows.sorted_by(row => (-row.starts, row.on))
    if order == :period { rows.sort_by(row => -row.period) }
    if order == :lead_in { rows.sort_by(row => -row.lead_in) }
    if order == :beat {
      rows.sort_by(row => -(row.beat else panic("beats are shown")))
    }

    sort = order.name.replace("_", "-")
    expect report_of("{arguments} --top {top % 16} --sort {sort}").rows
      == rows.first_items(top % 16)
    if order == :starts { expect report_of(arguments).rows == rows.first_items(10) }
  })
}

test "a comparison gives the named rules, and no others, the figures of their own reports" (
  chosen: SomeRules,
  lamps: SmallRing,
  bar: LowBar,
) with scenarios {
  set_time_limit(120s)

  // Each brings one of its twins, or is repeated.
  named = chosen.flat_map(rule => {
    twins = plain.twins(rule)
    [Int(rule), twins[lamps % twins.size]]
  })

  distinct = Set.of(named).keys().sorted()
  list = named.map(rule => "{rule}").join(",")
  with_tool(() => {
    comparison = Comparison.read(output_of("compare {lamps} --rules {list} --lively {bar}"))
    expect comparison.first_line.starts_with("{distinct.size} rule")
    expect comparison.last_line == "Rules listed: {distinct.size} of {distinct.size}"
    for row in comparison.rows {
      expect row.rules == plain.twins(row.rules[0]).filter(rule => named.has(rule))
      expect row.dark is none
      for rule in row.rules {
        expect report_of("{rule} {lamps} --lively {bar}").figures() == row.figures
      }
    }

    expect comparison.rows.flat_map(row => row.rules).sorted() == distinct
  })
}
