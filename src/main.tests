// These tests run the real main on a simulated machine.
import server/scenarios { CommandResult, run_command }
import ./plain

pub fn with_tool(scene: fn()) { scenarios.run(main, autostart: false, scene) }

// Checks that nothing is printed but one line of error, which names the option.
pub fn expect_refusal(arguments: Str, option: Str) {
  result = run_command(arguments)
  expect result.exit_code == 2 and result.stdout == ""
  expect result.stderr.lines().size == 1 and result.stderr.contains(option)
}

// A row of the table, read back from what was printed.
data Row {
  starts: Int,
  cycles: Int,
  each: Int,
  period: Int,
  beat: Int?,
  lead_in: Int,
  on: Int,
  slowest: Int?,
}

data Printed { summary: List<Text>, rows: List<Row>, last_line: Text }

fn number(word: Str) -> Int { word.replace(",", "").to_int() else panic("not a number") }

fn pattern(drawing: Str) -> Int {
  drawing.replace("#", "1").replace(".", "0").parse_digits(2) else panic("not a pattern")
}

fn printed(arguments: Str) -> Printed {
  result = run_command(arguments)
  expect result.exit_code == 0 and result.stderr == ""
  lines = result.stdout.lines()
  heading = lines.find_where(line => line.contains("share")) else panic("there's a table")
  var rows = List<Row>()
  for line in lines[heading + 1..] {
    var words = line.words().list()
    beat: Int? = if words.size == 9 { number(words.remove(5)) } else { none }
    [_, starts, cycles, each, period, lead_in, on, slowest] = words else continue
    rows.push(Row {
      starts: number(starts),
      cycles: number(cycles),
      each: number(each),
      period: number(period),
      beat,
      lead_in: number(lead_in),
      on: pattern(on),
      slowest: if slowest == "-" { none } else { pattern(slowest) },
    })
  }

  Printed {
    summary: lines[..heading].map(line => "{line}"),
    rows,
    last_line: lines[lines.size - 1],
  }
}

// Returns a word from the figures on a line of the summary.
fn Printed.word(self, label: Str, at: Int) -> Text {
  line = @summary.first_where(line => line.starts_with(label)) else panic("no such line")
  "{line[label.size..].words().list()[at]}"
}

fn Printed.figures(self) -> plain.Figures {
  plain.Figures {
    lively: number(@word("End up lively", 0)),
    brief: number(@word("End up brief", 0)),
    sliding: number(@word("End up sliding", 0)),
    frozen: number(@word("End up frozen", 0)),
    beat: number(@word("Longest beat", 0)),
    lead_in: number(@word("Longest lead-in", 0)),
  }
}

type SmallRing = Int where 1 <= it <= 8

test "all that's printed agrees with the plain version, grouped or not" (rule: u8, lamps: SmallRing)
    with scenarios {
  set_time_limit(120s)
  fates = plain.fates(rule, lamps)
  endings = plain.endings(fates)
  unreachable = plain.unreachable(rule, lamps)
  with_tool(() => {
    grouped = printed("{rule} {lamps} --all")
    single = printed("{rule} {lamps} --all --ungrouped")
    expect grouped.summary == single.summary and grouped.last_line == single.last_line
    for report in [grouped, single] {
      expect report.rows.sum(row => row.starts) == 1 << lamps
      expect report.rows.sum(row => row.cycles) == endings.size
      for row in report.rows {
        cycle = fates[row.on].cycle
        expect fates[row.on].lead_in == 0 and row.starts == row.cycles * row.each
        expect endings.has(plain.Ending {
          cycle,
          period: row.period,
          starts: row.each,
          lead_in: row.lead_in,
        })

        expect fates[row.slowest else row.on]
          == plain.Fate { cycle, period: row.period, lead_in: row.lead_in }
      }
    }

    expect single.rows.map(row => fates[row.on].cycle).sorted()
      == endings.map(ending => ending.cycle)

    expect number(grouped.word("On a cycle", 0)) == fates.count(fate => fate.lead_in == 0)
    expect number(grouped.word("End up frozen", 0)) == fates.count(fate => fate.period == 1)
    expect number(grouped.word("Cycles", 0)) == endings.size
    expect number(grouped.word("Cycles", 2)) == grouped.rows.size
    expect number(grouped.word("Longest period", 0)) == fates.map(fate => fate.period).max()
    expect number(grouped.word("Unreachable", 0)) == unreachable.size
    if unreachable.size > 0 {
      longest = number(grouped.word("Longest lead-in", 0))
      expect longest == fates.map(fate => fate.lead_in).max()
      expect fates[pattern(grouped.word("Longest lead-in", 3))].lead_in == longest
      expect pattern(grouped.word("Unreachable", 4)) == unreachable[0]
    }
  })
}

type LowBar = Int where 2 <= it <= 6

test "the beats and the kinds agree with the plain version, and change nothing else" (
  rule: u8,
  lamps: SmallRing,
  bar: LowBar,
  is_grouped: Bool,
) with scenarios {
  set_time_limit(120s)
  expected = plain.figures(rule, lamps, bar)
  arguments = "{rule} {lamps} --all {if is_grouped { "" } else { "--ungrouped" }}"
  with_tool(() => {
    report = printed("{arguments} --lively {bar}")
    expect report.figures() == expected
    for row in report.rows { expect row.beat == plain.beat(rule, lamps, row.on) }

    without = printed(arguments)
    expect without.rows == report.rows.map(row => Row { ..row, beat: none })
    expect without.summary.all(line => report.summary.has(line))
  })
}

test "the dark starts agree with the plain version, and change nothing else" (
  rule: u8,
  lamps: SmallRing,
  choice: u8,
) with scenarios {
  set_time_limit(120s)
  options = ["", "--top 0", "--all --ungrouped", "--lively 3", "--sort lead-in"]
  arguments = "{rule} {lamps} {options[choice % options.size]}"
  with_tool(() => {
    var report = printed("{arguments} --dark")
    expect number(report.word("End up dark", 0)) == plain.frozen_at(plain.fates(rule, lamps), 0)
    expect report.summary.remove(6).starts_with("End up dark")
    expect report == printed(arguments)
  })
}

test "the leading rows are the highest of all the rows" (
  rule: u8,
  lamps: SmallRing,
  top: u8,
  order: Order,
  is_grouped: Bool,
) with scenarios {
  set_time_limit(120s)
  arguments = "{rule} {lamps} {if is_grouped { "" } else { "--ungrouped" }}"
  with_tool(() => {
    beats = if order == :beat { "--lively 20" } else { "" }
    var rows = printed("{arguments} --all {beats}").rows.sorted_by(row => (-row.starts, row.on))
    if order == :period { rows.sort_by(row => -row.period) }
    if order == :lead_in { rows.sort_by(row => -row.lead_in) }
    if order == :beat {
      rows.sort_by(row => -(row.beat else panic("beats are shown")))
    }

    sort = order.name.replace("_", "-")
    expect printed("{arguments} --top {top % 16} --sort {sort}").rows == rows.first_items(top % 16)
    if order == :starts { expect printed(arguments).rows == rows.first_items(10) }
  })
}

pub fn all_sorts() -> List<Text> { Sort.all.map(sort => sort.name.replace("_", "-")) }

type SomeRules = List<u8> where 1 <= it.size <= 4

test "a comparison gives the named rules, and no others, the figures of their own reports" (
  chosen: SomeRules,
  lamps: SmallRing,
  bar: LowBar,
) with scenarios {
  set_time_limit(120s)

  // Each brings one of its twins, or is repeated.
  named = chosen.flat_map(rule => {
    twins = plain.twins(rule)
    [Int(rule), twins[lamps % twins.size]]
  })

  distinct = Set.of(named).keys().sorted()
  list = named.map(rule => "{rule}").join(",")
  with_tool(() => {
    stdout = run_command("compare {lamps} --rules {list} --lively {bar}").stdout
    lines = stdout.lines()
    expect lines[0].starts_with("{distinct.size} rule")
    expect lines[lines.size - 1] == "Rules listed: {distinct.size} of {distinct.size}"

    var listed = List<Int>()
    for line in lines[4..lines.size - 2] {
      words = line.words().list()
      figures = plain.Figures {
        lively: number(words[2]),
        brief: number(words[3]),
        sliding: number(words[4]),
        frozen: number(words[5]),
        beat: number(words[6]),
        lead_in: number(words[7]),
      }

      rules = ([words[0]] + words[8..].filter(word => word != "-")).map(word => number(word))
      expect rules == plain.twins(rules[0]).filter(rule => named.has(rule))
      for rule in rules {
        expect printed("{rule} {lamps} --lively {bar}").figures() == figures
      }

      listed.extend(rules)
    }

    expect listed.sorted() == distinct
  })
}
