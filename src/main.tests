// These tests run the real main on a simulated machine.
import server/scenarios { CommandResult, run_command }
import ./plain

pub fn with_tool(scene: fn()) { scenarios.run(main, autostart: false, scene) }

// Checks that nothing is printed but one line of error, which names the option.
pub fn expect_refusal(arguments: Str, option: Str) {
  result = run_command(arguments)
  expect result.exit_code == 2 and result.stdout == ""
  expect result.stderr.lines().size == 1 and result.stderr.contains(option)
}

// A row of the table, read back from what was printed.
data Row {
  starts: Int,
  cycles: Int,
  each: Int,
  period: Int,
  beat: Int?,
  lead_in: Int,
  on: Int,
  slowest: Int?,
}

data Printed { summary: List<Text>, rows: List<Row>, last_line: Text }

fn number(word: Str) -> Int { word.replace(",", "").to_int() else panic("not a number") }

fn pattern(drawing: Str) -> Int {
  drawing.replace("#", "1").replace(".", "0").parse_digits(2) else panic("not a pattern")
}

fn printed(arguments: Str) -> Printed {
  result = run_command(arguments)
  expect result.exit_code == 0 and result.stderr == ""
  lines = result.stdout.lines()
  heading = lines.find_where(line => line.contains("share")) else panic("there's a table")
  var rows = List<Row>()
  for line in lines[heading + 1..] {
    var words = line.words().list()
    beat: Int? = if words.size == 9 { number(words.remove(5)) } else { none }
    [_, starts, cycles, each, period, lead_in, on, slowest] = words else continue
    rows.push(Row {
      starts: number(starts),
      cycles: number(cycles),
      each: number(each),
      period: number(period),
      beat,
      lead_in: number(lead_in),
      on: pattern(on),
      slowest: if slowest == "-" { none } else { pattern(slowest) },
    })
  }

  Printed {
    summary: lines[..heading].map(line => "{line}"),
    rows,
    last_line: lines[lines.size - 1],
  }
}

// Returns a word from the figures on a line of the summary.
fn Printed.word(self, label: Str, at: Int) -> Text {
  line = @summary.first_where(line => line.starts_with(label)) else panic("no such line")
  "{line[label.size..].words().list()[at]}"
}

fn Printed.figures(self) -> plain.Figures {
  plain.Figures {
    lively: number(@word("End up lively", 0)),
    brief: number(@word("End up brief", 0)),
    sliding: number(@word("End up sliding", 0)),
    frozen: number(@word("End up frozen", 0)),
    beat: number(@word("Longest beat", 0)),
    lead_in: number(@word("Longest lead-in", 0)),
  }
}

type SmallRing = Int where 1 <= it <= 8

test "all that's printed agrees with the plain version, grouped or not" (rule: u8, lamps: SmallRing)
    with scenarios {
  set_time_limit(120s)
  fates = plain.fates(rule, lamps)
  endings = plain.endings(fates)
  unreachable = plain.unreachable(rule, lamps)
  with_tool(() => {
    grouped = printed("{rule} {lamps} --all")
    single = printed("{rule} {lamps} --all --ungrouped")
    expect grouped.summary == single.summary and grouped.last_line == single.last_line
    for report in [grouped, single] {
      expect report.rows.sum(row => row.starts) == 1 << lamps
      expect report.rows.sum(row => row.cycles) == endings.size
      for row in report.rows {
        cycle = fates[row.on].cycle
        expect fates[row.on].lead_in == 0 and row.starts == row.cycles * row.each
        expect endings.has(plain.Ending {
          cycle,
          period: row.period,
          starts: row.each,
          lead_in: row.lead_in,
        })

        expect fates[row.slowest else row.on]
          == plain.Fate { cycle, period: row.period, lead_in: row.lead_in }
      }
    }

    expect single.rows.map(row => fates[row.on].cycle).sorted()
      == endings.map(ending => ending.cycle)

    expect number(grouped.word("On a cycle", 0)) == fates.count(fate => fate.lead_in == 0)
    expect number(grouped.word("End up frozen", 0)) == fates.count(fate => fate.period == 1)
    expect number(grouped.word("Cycles", 0)) == endings.size
    expect number(grouped.word("Cycles", 2)) == grouped.rows.size
    expect number(grouped.word("Longest period", 0)) == fates.map(fate => fate.period).max()
    expect number(grouped.word("Unreachable", 0)) == unreachable.size
    if unreachable.size > 0 {
      longest = number(grouped.word("Longest lead-in", 0))
      expect longest == fates.map(fate => fate.lead_in).max()
      expect fates[pattern(grouped.word("Longest lead-in", 3))].lead_in == longest
      expect pattern(grouped.word("Unreachable", 4)) == unreachable[0]
    }
  })
}

type LowBar = Int where 2 <= it <= 6

test "the beats and the kinds agree with the plain version, and change nothing else" (
  rule: u8,
  lamps: SmallRing,
  bar: LowBar,
  is_grouped: Bool,
) with scenarios {
  set_time_limit(120s)
  expected = plain.figures(rule, lamps, bar)
  arguments = "{rule} {lamps} --all {if is_grouped { "" } else { "--ungrouped" }}"
  with_tool(() => {
    report = printed("{arguments} --lively {bar}")
    expect report.figures() == expected
    for row in report.rows { expect row.beat == plain.beat(rule, lamps, row.on) }

    without = printed(arguments)
    expect without.rows == report.rows.map(row => Row { ..row, beat: none })
    expect without.summary.all(line => report.summary.has(line))
  })
}

test "the dark starts agree with the plain version, and change nothing else" (
  rule: u8,
  lamps: SmallRing,
  choice: u8,
) with scenarios {
  set_time_limit(120s)
  options = ["", "--top 0", "--all --ungrouped", "--lively 3", "--sort lead-in"]
  arguments = "{rule} {lamps} {options[choice % options.size]}"
  with_tool(() => {
    var report = printed("{arguments} --dark")
    expect number(report.word("End up dark", 0)) == plain.frozen_at(plain.fates(rule, lamps), 0)
    expect report.summary.remove(6).starts_with("End up dark")
    expect report == printed(arguments)
  })
}

test "the leading rows are the highest of all the rows" (
  rule: u8,
  lamps: SmallRing,
  top: u8,
  order: Order,
  is_grouped: Bool,
) with scenarios {
  set_time_limit(120s)
  arguments = "{rule} {lamps} {if is_grouped { "" } else { "--ungrouped" }}"
  with_tool(() => {
    beats = if order == :beat { "--lively 20" } else { "" }
    var rows = printed("{arguments} --all {beats}").rows.sorted_by(row => (-row.starts, row.on))
    if order == :period { rows.sort_by(row => -row.period) }
    if order == :lead_in { rows.sort_by(row => -row.lead_in) }
    if order == :beat {
      rows.sort_by(row => -(row.beat else panic("beats are shown")))
    }

    sort = order.name.replace("_", "-")
    expect printed("{arguments} --top {top % 16} --sort {sort}").rows == rows.first_items(top % 16)
    if order == :starts { expect printed(arguments).rows == rows.first_items(10) }
  })
}

test "compare ranks all the rules, and lists ten rows" with scenarios {
  set_time_limit(120s)
  stdout = """
    256 rules on a ring of 14 lamps, with 16,384 patterns
    Lively means a beat of 20 steps or more

    rule   share  lively   brief  sliding  frozen  longest beat  longest lead-in  twins
      45  98.69%  16,170     214        0       0           267              312  75 89 101
     106  91.17%  14,938     602      842       2            64              153  120 169 225
      30  84.33%  13,818   2,548       14       4           102              127  86 135 149
       3   0.00%       0  16,356       28       0             2                1  17 63 119
     105   0.00%       0  16,354       30       0            14                0  -
      25   0.00%       0  16,349       35       0             3               17  61 67 103
      41   0.00%       0  16,333       51       0             7               31  97 107 121
      62   0.00%       0  16,331        0      53             3               21  118 131 145
      26   0.00%       0  16,324       56       4             8               11  82 167 181
      60   0.00%       0  16,324       56       4            14                2  102 153 195

    Rules listed: 37 of 256

    """
  with_tool(() => { expect run_command("compare 14") == CommandResult { stdout } })
}

test "a comparison with no rows is only as wide as its headings" with scenarios {
  stdout = """
    256 rules on a ring of 1 lamp, with 2 patterns
    Lively means a beat of 1,000 steps or more

    rule  share  lively  brief  sliding  frozen  longest beat  longest lead-in  twins

    Rules listed: 0 of 256

    """
  with_tool(() => {
    expect run_command("--top 0 compare 1 --lively 1000") == CommandResult { stdout }
  })
}

pub fn all_sorts() -> List<Text> { Sort.all.map(sort => sort.name.replace("_", "-")) }

test "--all is still ranked in a comparison, and may be sorted" with scenarios {
  stdout = """
    8 rules on a ring of 10 lamps, with 1,024 patterns
    Lively means a beat of 5 steps or more

    rule   share  lively  brief  sliding  frozen  longest beat  longest lead-in  twins
      45  96.67%     990     34        0       0            43               16  -
     110  74.21%     760    130        0     134             5                9  137
     184   0.00%       0      0    1,022       2             1                4  -
       0   0.00%       0      0        0   1,024             1                1  -
      51   0.00%       0    992       32       0             2                0  -
     170   0.00%       0      0    1,022       2             1                0  -
     204   0.00%       0      0        0   1,024             1                0  -

    Rules listed: 8 of 8

    """
  with_tool(() => {
    expect run_command(
      "compare 10 --rules 0,204,170,51,110,137,184,45 --all --sort lead-in --lively 5"
    ) == CommandResult { stdout }
  })
}

test "one rule on one lamp is worded in the singular" with scenarios {
  stdout = """
    1 rule on a ring of 1 lamp, with 2 patterns
    Lively means a beat of 2 steps or more

    rule    share  lively  brief  sliding  frozen  longest beat  longest lead-in  twins
      51  100.00%       2      0        0       0             2                0  -

    Rules listed: 1 of 1

    """
  with_tool(() => {
    expect run_command("compare 1 --rules 51 --lively 2") == CommandResult { stdout }
  })
}

test "--dark adds a column to a comparison, which plays no part in the ranking" with scenarios {
  stdout = """
    5 rules on a ring of 8 lamps, with 256 patterns
    Lively means a beat of 2 steps or more

    rule   share  lively  brief  sliding  frozen  dark  longest beat  longest lead-in  twins
      51  91.40%     234      0       22       0     0             2                0  -
     232   0.00%       0      0        2     254    45             1                3  -
       4   0.00%       0      0        0     256    90             1                1  -
      90   0.00%       0      0        0     256   256             1                4  -
     204   0.00%       0      0        0     256     1             1                0  -

    Rules listed: 5 of 5

    """
  with_tool(() => {
    expect run_command("compare 8 --dark --rules 90,51,204,232,4 --lively 2 --all")
      == CommandResult { stdout }
  })
}

// Rule 0 darkens every lamp, and rule 255 lights them all. Rules 15 and 85 are mirror images.
// Rule 165 is rule 90 with lit and dark swapped, so every start ends up lit.
test "with --dark, twins whose counts differ get two rows, which are ranked and listed apart"
    with scenarios {
  stdout = """
    6 rules on a ring of 8 lamps, with 256 patterns
    Lively means a beat of 20 steps or more

    rule  share  lively  brief  sliding  frozen  dark  longest beat  longest lead-in  twins
      15  0.00%       0    234       20       2     0             2                0  85
       0  0.00%       0      0        0     256   256             1                1  -
      90  0.00%       0      0        0     256   256             1                4  -
     165  0.00%       0      0        0     256     0             1                4  -

    Rules listed: 5 of 6

    """
  with_tool(() => {
    expect run_command("compare 8 --dark --rules 255,0,165,90,85,15 --top 4")
      == CommandResult { stdout }
  })
}

test "a comparison's options may come before the word compare" with scenarios {
  stdout = """
    4 rules on a ring of 10 lamps, with 1,024 patterns
    Lively means a beat of 5 steps or more

    rule   share  lively  brief  sliding  frozen  longest beat  longest lead-in  twins
      45  96.67%     990     34        0       0            43               16  -
     110  74.21%     760    130        0     134             5                9  137

    Rules listed: 3 of 4

    """
  with_tool(() => {
    expect run_command("--top 2 --sort beat --lively 5 --rules 30,45,110,137 compare 10")
      == CommandResult { stdout }
  })
}

test "--top counts both rows of twins whose dark counts differ" with scenarios {
  set_time_limit(120s)
  stdout = """
    256 rules on a ring of 14 lamps, with 16,384 patterns
    Lively means a beat of 20 steps or more

    rule   share  lively  brief  sliding  frozen  dark  longest beat  longest lead-in  twins
      45  98.69%  16,170    214        0       0     0           267              312  75 89 101
     106  91.17%  14,938    602      842       2     2            64              153  120
     169  91.17%  14,938    602      842       2     0            64              153  225
      30  84.33%  13,818  2,548       14       4     2           102              127  86

    Rules listed: 10 of 256

    """
  with_tool(() => {
    expect run_command("compare 14 --dark --top 4") == CommandResult { stdout }
  })
}

test "--dark and --all may come before compare, and lively may be named as the sort"
    with scenarios {
  stdout = """
    4 rules on a ring of 6 lamps, with 64 patterns
    Lively means a beat of 20 steps or more

    rule  share  lively  brief  sliding  frozen  dark  longest beat  longest lead-in  twins
       0  0.00%       0      0        0      64    64             1                1  -
      22  0.00%       0      0        0      64    62             1                5  -
     151  0.00%       0      0        0      64     0             1                5  -
     255  0.00%       0      0        0      64     0             1                1  -

    Rules listed: 4 of 4

    """
  with_tool(() => {
    expect run_command("--dark --all compare 6 --rules 255,151,22,0 --sort lively")
      == CommandResult { stdout }
  })
}

type SomeRules = List<u8> where 1 <= it.size <= 4

test "a comparison gives the named rules, and no others, the figures of their own reports" (
  chosen: SomeRules,
  lamps: SmallRing,
  bar: LowBar,
) with scenarios {
  set_time_limit(120s)

  // Each brings one of its twins, or is repeated.
  named = chosen.flat_map(rule => {
    twins = plain.twins(rule)
    [Int(rule), twins[lamps % twins.size]]
  })

  distinct = Set.of(named).keys().sorted()
  list = named.map(rule => "{rule}").join(",")
  with_tool(() => {
    stdout = run_command("compare {lamps} --rules {list} --lively {bar}").stdout
    lines = stdout.lines()
    expect lines[0].starts_with("{distinct.size} rule")
    expect lines[lines.size - 1] == "Rules listed: {distinct.size} of {distinct.size}"

    var listed = List<Int>()
    for line in lines[4..lines.size - 2] {
      words = line.words().list()
      figures = plain.Figures {
        lively: number(words[2]),
        brief: number(words[3]),
        sliding: number(words[4]),
        frozen: number(words[5]),
        beat: number(words[6]),
        lead_in: number(words[7]),
      }

      rules = ([words[0]] + words[8..].filter(word => word != "-")).map(word => number(word))
      expect rules == plain.twins(rules[0]).filter(rule => named.has(rule))
      for rule in rules {
        expect printed("{rule} {lamps} --lively {bar}").figures() == figures
      }

      listed.extend(rules)
    }

    expect listed.sorted() == distinct
  })
}
