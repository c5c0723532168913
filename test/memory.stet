// Holds the built program to four bits per pattern, by the most memory that it had in use at once.
// These rings are large enough that it needs no fixed amount on top.
import error
import exec
import ./support/printed { check }

const max_bits = 4

// These rules have the largest cores, the most groups or the most stations.
const hungriest = [30, 42, 60, 76, 90, 150, 204]

fn main() {
  for rule in 0..256 { check_memory(rule, 29, "") }
  for rule in hungriest {
    for lamps in 30..=32 { check_memory(rule, lamps, "") }
    check_memory(rule, 30, "--top 100000 --sort lead-in --ungrouped")
  }

  // Neither way of peeling may hold on to its millions of rows.
  for rule in [76, 204] { check_memory(rule, 28, "--all") }

  // Nor may a comparison hold on to one rule's memory while it maps the next.
  for lamps in [28, 30, 32] { check_peak("compare {lamps} --all", lamps) }
  check_peak("compare 30 --all --dark", 30)
}

fn check_memory(rule: Int, lamps: Int, options: Str) {
  check_peak("{rule} {lamps} {options}", lamps)
}

fn check_peak(arguments: Str, lamps: Int) {
  :started(child) = exec.start(printed.command(arguments)) else fail error.other("can't run fates")
  _ = Exec.wait_without_reaping(child)
  :ok(_, _, peak) = Exec.resource_usage(child) else fail error.other("can't measure fates")
  check(arguments, "it to succeed", exec.wait_for_end(child) is :exited(0))

  // A peak is unknown if it's below this script's own, which is a few megabytes.
  if peak is some(bytes) {
    limit = (max_bits << lamps) / 8
    check(arguments, "at most {limit} bytes, but it used {bytes}", bytes <= limit)
  }
}
