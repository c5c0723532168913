// These tests run the real main on a simulated machine.
import server/scenarios { CommandResult, run_command }
import ./plain

fn with_tool(scene: fn()) { scenarios.run(main, autostart: false, scene) }

// Worked by hand. Under rule 110, ...# goes to ..##, then .###, then ##.# and back to .###.
// Both .#.# and #.#. go to ####, and that goes to ...., which stays.
test "the report on a small ring" with scenarios {
  stdout = """
    Rule 110 on a ring of 4 lamps

    Patterns         16
    On a cycle       5 (31.25%)
    Unreachable      6 (37.50%), such as ...#
    End up frozen    4 (25.00%)
    Cycles           3, or 2 with rotations grouped
    Longest period   2 steps
    Longest lead-in  2 steps, from .#.#

      share  starts  cycles  starts each  period  lead-in  on the cycle  slowest start
     75.00%      12       2            6       2        2          .###           ...#
     25.00%       4       1            4       1        2          ....           .#.#
    100.00%      16       3  in all

    """
  with_tool(() => { expect run_command("110 4") == CommandResult { stdout } })
}

test "a rule that loses nothing has no unreachable pattern or lead-in to show" with scenarios {
  stdout = """
    Rule 204 on a ring of 1 lamp

    Patterns         2
    On a cycle       2 (100.00%)
    Unreachable      0 (0.00%)
    End up frozen    2 (100.00%)
    Cycles           2, or 2 with rotations grouped
    Longest period   1 step
    Longest lead-in  0 steps

      share  starts  cycles  starts each  period  lead-in  on the cycle  slowest start
     50.00%       1       1            1       1        0             .              -
     50.00%       1       1            1       1        0             #              -
    100.00%       2       2  in all

    """
  with_tool(() => { expect run_command("204 1") == CommandResult { stdout } })
}

test "what isn't listed is still counted" with scenarios {
  ending = """
     75.00%      12       2            6       2        2          .###           ...#
     25.00%       4       1  not listed
    100.00%      16       3  in all

    """
  with_tool(() => { expect run_command("110 4 --top 1").stdout.ends_with(ending) })
}

test "a number that's out of range is refused" with scenarios {
  arguments =
    each("", "30", "256 8", "-1 8", "30 0", "30 33", "thirty 8", "30 8 8", "30 8 --top 100001")
  with_tool(() => {
    result = run_command(arguments)
    expect result.exit_code == 2 and result.stdout == "" and result.stderr.starts_with("fates: ")
  })
}

test "--all isn't ranked, and says so" with scenarios {
  arguments = each("30 8 --all --top 3", "30 8 --all --sort period")
  stderr = "fates: --all can't be used with --top or --sort (see --help)\n"
  with_tool(() => {
    expect run_command(arguments) == CommandResult { exit_code: 2, stderr }
  })
}

// A row of the table, read back from what was printed.
data Row { starts: Int, cycles: Int, each: Int, period: Int, lead_in: Int, on: Int, slowest: Int? }

data Printed { summary: List<Text>, rows: List<Row>, last_line: Text }

fn number(word: Str) -> Int { word.replace(",", "").to_int() else panic("not a number") }

fn pattern(drawing: Str) -> Int {
  drawing.replace("#", "1").replace(".", "0").parse_digits(2) else panic("not a pattern")
}

fn printed(arguments: Str) -> Printed {
  result = run_command(arguments)
  expect result.exit_code == 0 and result.stderr == ""
  lines = result.stdout.lines()
  var rows = List<Row>()
  for line in lines[11..] {
    words = line.words().list()
    [_, starts, cycles, each, period, lead_in, on, slowest] = words else continue
    rows.push(Row {
      starts: number(starts),
      cycles: number(cycles),
      each: number(each),
      period: number(period),
      lead_in: number(lead_in),
      on: pattern(on),
      slowest: if slowest == "-" { none } else { pattern(slowest) },
    })
  }

  Printed { summary: lines[..9].map(line => "{line}"), rows, last_line: lines[lines.size - 1] }
}

// Returns a word from the figures on a line of the summary.
fn Printed.word(self, label: Str, at: Int) -> Text {
  line = @summary.first_where(line => line.starts_with(label)) else panic("no such line")
  "{line[label.size..].words().list()[at]}"
}

type SmallRing = Int where 1 <= it <= 8

test "all that's printed agrees with the plain version, grouped or not" (rule: u8, lamps: SmallRing)
    with scenarios {
  set_time_limit(120s)
  fates = plain.fates(rule, lamps)
  endings = plain.endings(fates)
  unreachable = plain.unreachable(rule, lamps)
  with_tool(() => {
    grouped = printed("{rule} {lamps} --all")
    single = printed("{rule} {lamps} --all --ungrouped")
    expect grouped.summary == single.summary and grouped.last_line == single.last_line
    for report in [grouped, single] {
      expect report.rows.sum(row => row.starts) == 1 << lamps
      expect report.rows.sum(row => row.cycles) == endings.size
      for row in report.rows {
        cycle = fates[row.on].cycle
        expect fates[row.on].lead_in == 0 and row.starts == row.cycles * row.each
        expect endings.has(plain.Ending {
          cycle,
          period: row.period,
          starts: row.each,
          lead_in: row.lead_in,
        })

        expect fates[row.slowest else row.on]
          == plain.Fate { cycle, period: row.period, lead_in: row.lead_in }
      }
    }

    expect single.rows.map(row => fates[row.on].cycle).sorted()
      == endings.map(ending => ending.cycle)

    expect number(grouped.word("On a cycle", 0)) == fates.count(fate => fate.lead_in == 0)
    expect number(grouped.word("End up frozen", 0)) == fates.count(fate => fate.period == 1)
    expect number(grouped.word("Cycles", 0)) == endings.size
    expect number(grouped.word("Cycles", 2)) == grouped.rows.size
    expect number(grouped.word("Longest period", 0)) == fates.map(fate => fate.period).max()
    expect number(grouped.word("Unreachable", 0)) == unreachable.size
    if unreachable.size > 0 {
      longest = number(grouped.word("Longest lead-in", 0))
      expect longest == fates.map(fate => fate.lead_in).max()
      expect fates[pattern(grouped.word("Longest lead-in", 3))].lead_in == longest
      expect pattern(grouped.word("Unreachable", 4)) == unreachable[0]
    }
  })
}

test "the leading rows are the highest of all the rows" (
  rule: u8,
  lamps: SmallRing,
  top: u8,
  order: Order,
  is_grouped: Bool,
) with scenarios {
  set_time_limit(120s)
  arguments = "{rule} {lamps} {if is_grouped { "" } else { "--ungrouped" }}"
  with_tool(() => {
    var rows = printed("{arguments} --all").rows.sorted_by(row => (-row.starts, row.on))
    if order == :period { rows.sort_by(row => -row.period) }
    if order == :lead_in { rows.sort_by(row => -row.lead_in) }
    sort = order.name.replace("_", "-")
    expect printed("{arguments} --top {top % 16} --sort {sort}").rows == rows.first_items(top % 16)
    if order == :starts { expect printed(arguments).rows == rows.first_items(10) }
  })
}
