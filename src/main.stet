// fates RULE LAMPS [OPTIONS]
import cli
import io
import ./liveliness { Bar, default_bar }
import ./ranking { Order, Top }
import ./report { Listing, Rows }
import ./ring { Lamps, Ring }

const default_top = 10

// Maps where every pattern on a ring of lamps ends up.
data Options {
  rule: u8,         // the elementary rule, by Wolfram's number from 0 to 255
  lamps: Lamps,     // how many lamps the ring has, from 1 to 32
  top: Top?,        // list this many rows in place of 10
  sort: Order?,     // rank the rows by this in place of starts
  all: Bool,        // list every row, unranked
  ungrouped: Bool,  // give each rotated copy of a cycle its own row
  lively: Bar?,     // show beats, and call a beat lively from this many steps in place of 20
} where not all or (top is none and sort is none), "--all can't be used with --top or --sort"

Options is cli.Cli { rule as "RULE", lamps as "LAMPS", sort as "--sort" }

fn Options.listing(self) -> Listing {
  rows: Rows = if @all { :all } else { :leading(@top else default_top, @sort else :starts) }
  bar: Bar? = if @sort == :beat { @lively else default_bar } else { @lively }
  Listing { rows, is_grouped: not @ungrouped, bar }
}

fn main() -> u8 {
  options = cli.read<Options>("fates") catch e { return cli.report(e) }
  ring = Ring { rule: options.rule, lamps: options.lamps }
  io.with_stdout(add => report.write(ring, options.listing(), add)) catch e {
    return io.report(3, "fates: the report is incomplete: {e}")
  }

  0
}
