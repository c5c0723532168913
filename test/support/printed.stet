// Runs the built program, $PROGRAM, and reads its report back.
import error
import exec

pub data Printed { summary: Summary, dark: Int?, beats: Beats?, rows: List<Row> }

pub data Summary {
  on_cycles: Int,
  unreachable: Int,
  first_unreachable: Int?,
  freezing: Int,
  cycles: Int,
  groups: Int,
  longest_period: Int,
  longest_lead_in: Int,
  slowest: Int?,
}

// What the summary gains when it shows beats.
pub data Beats { sliding: Int, brief: Int, lively: Int, longest: Int }

pub data Row {
  starts: Int,
  cycles: Int,
  starts_each: Int,
  period: Int,
  beat: Int? = none,
  lead_in: Int,
  on: Int,
  slowest: Int?,
}

pub fn command(arguments: Str) -> Command {
  program = Env.get("PROGRAM") else fail error.other("PROGRAM has to name the built program")
  exec.any_program(program, arguments.words().map(word => "{word}"))
}

pub fn output(arguments: Str) -> Text {
  exec.output(command(arguments), timeout: 5m) catch e {
    fail error.other("fates {arguments}: {e}")
  }
}

pub fn run(arguments: Str) -> Printed {
  report = output(arguments)
  var lines = report.lines(), dark: Int? = none, beats: Beats? = none
  if lines[6].starts_with("End up dark") { dark = number(lines.remove(6).words().list()[3]) }
  if lines[6].starts_with("End up sliding") {
    beats = read_beats(lines)
    lines.remove(11)
    lines.remove_range(6, 9)
  }

  rows = lines[11..].filter_map(line => read_row(line))
  Printed { summary: read_summary(lines), dark, beats, rows }
}

pub fn check(arguments: Str, what: Str, is_right: Bool) {
  if not is_right { fail error.other("fates {arguments}: expected {what}") }
}

fn read_summary(lines: [Str]) -> Summary {
  words = lines[3..9].map(line => line["Longest lead-in".size..].words().list())
  [on_cycles, unreachable, freezing, cycles, period, lead_in] = words else panic("it has six lines")
  Summary {
    on_cycles: number(on_cycles[0]),
    unreachable: number(unreachable[0]),
    first_unreachable: unreachable.get(4).map(drawing => pattern(drawing)),
    freezing: number(freezing[0]),
    cycles: number(cycles[0]),
    groups: number(cycles[2]),
    longest_period: number(period[0]),
    longest_lead_in: number(lead_in[0]),
    slowest: lead_in.get(3).map(drawing => pattern(drawing)),
  }
}

fn read_beats(lines: [Str]) -> Beats {
  numbers = [6, 7, 8, 11].map(at => number(lines[at]["Longest lead-in".size..].words().list()[0]))
  Beats { sliding: numbers[0], brief: numbers[1], lively: numbers[2], longest: numbers[3] }
}

fn read_row(line: Str) -> Row? {
  var words = line.words().list()
  beat: Int? = if words.size == 9 { number(words.remove(5)) } else { none }
  [_, starts, cycles, starts_each, period, lead_in, on, slowest] = words else return none
  Row {
    starts: number(starts),
    cycles: number(cycles),
    starts_each: number(starts_each),
    period: number(period),
    beat,
    lead_in: number(lead_in),
    on: pattern(on),
    slowest: if slowest == "-" { none } else { pattern(slowest) },
  }
}

pub fn number(word: Str) -> Int { word.replace(",", "").to_int() else panic("not a number") }

fn pattern(drawing: Str) -> Int {
  drawing.replace("#", "1").replace(".", "0").parse_digits(2) else panic("not a pattern")
}
