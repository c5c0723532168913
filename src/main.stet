// fates RULE LAMPS
import cli
import io
import ./report
import ./ring { Lamps, Ring }

// Maps where every pattern on a ring of lamps ends up.
data Options {
  rule: u8,      // the elementary rule, by Wolfram's number
  lamps: Lamps,  // how many lamps the ring has
}

Options is cli.Cli { rule as "RULE", lamps as "LAMPS" }

fn main() -> u8 {
  options = cli.read<Options>("fates") catch e { return cli.report(e) }
  ring = Ring { rule: options.rule, lamps: options.lamps }
  io.with_stdout(add => report.write(ring, add)) catch e {
    return io.report(3, "fates: the report is incomplete: {e}")
  }

  0
}
