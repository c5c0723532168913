// fates RULE LAMPS [OPTIONS]
// fates compare LAMPS [OPTIONS]
import cli
import io
import ./comparison
import ./comparison_report { Request }
import ./liveliness { Bar, default_bar }
import ./ranking { Order, Rows, Top }
import ./report { Listing }
import ./ring { Lamps, Ring }

const default_top = 10

// Maps where every pattern on a ring of lamps ends up.
//
// To choose a rule, compare them, and then look into one:
// fates compare 14
// fates 45 14 --sort beat
//
// A cycle's beat is the fewest steps after which its pattern is back, in place or rotated.
// A start is lively if the cycle that it reaches has a beat of 20 or more, or as --lively says.
// A start ends up dark if every lamp goes dark for good, and then it's counted as frozen too.
data Options {
  rule: u8?,      // the elementary rule, by Wolfram's number from 0 to 255
  lamps: Lamps?,  // how many lamps the ring has, from 1 to 32
  command: Command?,
  top: Top?,  // list this many rows in place of 10
  // rank one rule's rows by this in place of starts, or compared rules in place of lively
  sort: Sort?,
  all: Bool,         // list every row, unranked for one rule
  ungrouped: Bool,   // give each rotated copy of one rule's cycles its own row
  lively: Bar?,      // show beats, and call them lively from this many steps
  dark: Bool,        // count the starts that end up dark, and split twins whose counts differ
  rules: RuleList?,  // compare only these, as in 30,45,110
}

Options is cli.Cli {
  rule as "RULE", lamps as "LAMPS", command as "COMMAND", sort as "--sort", rules as "--rules LIST"
}

type Command =
  | compare(lamps: Lamps)  // rank the rules by how many starts stay lively

// Both jobs share Options, so that an option may come before `compare`. The help that's generated
// for a comparison would therefore list them all.
const comparison_help = """
  usage: fates compare [options] LAMPS
  Ranks the rules by how many starts stay lively. Twins share a row.
    LAMPS         how many lamps the ring has, from 1 to 32
    --top N       list this many rows in place of {default_top} (0 to 100000)
    --sort NAME   rank by lively, the default, or first by the longest beat or lead-in
    --all         list every row, still ranked (can't be used with --top)
    --lively N    call a beat lively from this many steps in place of {default_bar} (2 to 1000000000)
    --dark        add a column for the starts that end up dark, and split twins whose counts differ
    --rules LIST  compare only these rules, as in 30,45,110
    -h, --help    show this help
  """

// What a sort means for one rule's rows and for a comparison's, if it can be used there.
table Sort | of_cycles: Order? | of_rules: comparison.Order? {
  starts   | :starts           | none
  period   | :period           | none
  lead_in  | :lead_in          | :lead_in
  beat     | :beat             | :beat
  lively   | none              | :lively
}

data RuleList { rules: List<u8> }

RuleList is Shown {
  fn text(self) -> Text { @rules.map(rule => "{rule}").join(",") }
}

RuleList is FromText {
  misfit = "must be rules from 0 to 255, with commas between them"

  // An empty text is refused too, since it splits into one empty item.
  fn read(text: Str) -> RuleList? {
    var rules = List<u8>()
    for item in text.split(',') { rules.push(try u8.of(try item.to_int())) }
    RuleList { rules }
  }
}

type Job = one_rule(Ring, Listing) | many_rules(Request)

// Decides which options go together. If there are several mistakes, the first here is reported.
fn Options.job(self) -> Job {
  // Nobody gets all of one rule's rows after asking for them to be cut short or ranked.
  claim if succeeds and @all and @command is none { @top is none and @sort is none }

  bar = @lively else default_bar
  if @command is some(:compare(lamps)) {
    order = (@sort else :lively).of_rules else fail wrong_sort_of_rules()
    if @ungrouped { fail refusal("--ungrouped can't be used with compare") }
    rows = @rows(can_sort_all: true) else fail refusal("--all can't be used with --top")

    rules = @rules?.rules else List.filled_by(256, rule => u8(rule))
    return :many_rules(Request { lamps, rules, bar, order, rows, shows_dark: @dark })
  }

  rows = @rows(can_sort_all: false) else fail refusal("--all can't be used with --top or --sort")
  (some(rule), some(lamps)) =
    (@rule, @lamps) else fail refusal("too few arguments for RULE LAMPS: expected 2")
  order = (@sort else :starts).of_cycles else fail refusal("--sort lively needs compare")
  if @rules is not none { fail refusal("--rules needs compare") }

  shows_beats = @lively is not none or order == :beat
  listing = Listing { rows, order, is_grouped: not @ungrouped, bar, shows_beats, shows_dark: @dark }
  :one_rule(Ring { rule, lamps }, listing)
}

// Returns none if --all came with an option that it excludes. A comparison can sort all of its
// rows, but one rule may have too many.
fn Options.rows(self, can_sort_all: Bool) -> Rows? {
  if not @all { return :leading(@top else default_top) }
  if @top is none and (can_sort_all or @sort is none) { :all } else { none }
}

fn refusal(message: LogLine) -> cli.Error { cli.invalid("fates", message) }

fn wrong_sort_of_rules() -> cli.Error {
  refusal("--sort has to be lively, beat or lead-in with compare")
}

// Prints the help or the refusal, and returns the exit code. The generated help, and the generated
// refusal of a word that's no sort at all, would offer a comparison what doesn't work in one.
fn explain(stop: cli.Error) -> u8 {
  match (stop.command, stop.reason) {
    ("compare", :help) => {
      Console.print(comparison_help)
      0
    }
    ("compare", :invalid_choice) if "{stop.name}" == "--sort" => cli.report(wrong_sort_of_rules())
    else => cli.report(stop)
  }
}

fn main() -> u8 {
  job = cli.read<Options>("fates", prints_help: false).job() catch e { return explain(e) }
  io.with_stdout(add => match job {
    :one_rule(ring, listing) => report.write(ring, listing, add)
    :many_rules(request) => add(comparison_report.text(request))
  }) catch e {
    return io.report(3, "fates: the report is incomplete: {e}")
  }

  0
}
