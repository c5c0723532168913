// fates RULE LAMPS [OPTIONS]
import cli
import io
import ./ranking { Order, Top }
import ./report { Listing }
import ./ring { Lamps, Ring }

// Maps where every pattern on a ring of lamps ends up.
data Options {
  rule: u8,               // the elementary rule, by Wolfram's number
  lamps: Lamps,           // how many lamps the ring has
  top: Top = 10,          // how many rows to list
  sort: Order = :starts,  // list those with the most of this
}

Options is cli.Cli { rule as "RULE", lamps as "LAMPS", sort as "--sort" }

fn main() -> u8 {
  options = cli.read<Options>("fates") catch e { return cli.report(e) }
  ring = Ring { rule: options.rule, lamps: options.lamps }
  listing = Listing { top: options.top, order: options.sort }
  io.with_stdout(add => report.write(ring, listing, add)) catch e {
    return io.report(3, "fates: the report is incomplete: {e}")
  }

  0
}
