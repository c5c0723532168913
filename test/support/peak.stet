// Runs the built program, and checks the most memory that it had in use at once.
import error
import exec
import unix
import ./program { check }

const max_bits = 4

// Allows four bits per pattern, plus `extra_mib`.
pub fn check_peak(
  arguments: Str,
  lamps: Int,
  extra_mib: Int = 0,
  start: exec.Start = exec.Start {},
) {
  command = program.command(arguments)
  :started(child) = exec.start(command, start) else fail error.other("can't run fates")
  _ = Exec.wait_without_reaping(child)
  :ok(_, _, peak) = Exec.resource_usage(child) else fail error.other("can't measure fates")
  check(arguments, "it to succeed", exec.wait_for_end(child) is :exited(0))

  // A peak is unknown if it's no higher than this script's own, so that has to be within the limit.
  bytes = peak else own_peak()
  limit = (max_bits << lamps) / 8 + (extra_mib << 20)
  check(arguments, "at most {limit} bytes, but measured {bytes}", bytes <= limit)
}

fn own_peak() -> Int {
  :ok(_, _, bytes) = Process.resource_usage() else fail error.other("can't measure this script")
  bytes
}
