// Runs the built program, $PROGRAM.
import error
import exec
import ./printed { Comparison, Report }

pub fn command(arguments: Str) -> Command {
  program = Env.get("PROGRAM") else fail error.other("PROGRAM has to name the built program")
  exec.any_program(program, arguments.words().map(word => "{word}"))
}

pub fn report(arguments: Str) -> Report { Report.read(output(arguments)) }

pub fn comparison(arguments: Str) -> Comparison { Comparison.read(output(arguments)) }

// Fails with a message that gives the command line and what was expected of it.
pub fn check(arguments: Str, what: Str, is_right: Bool) {
  if not is_right { fail error.other("fates {arguments}: expected {what}") }
}

fn output(arguments: Str) -> Text {
  exec.output(command(arguments), timeout: 5m) catch e {
    fail error.other("fates {arguments}: {e}")
  }
}
