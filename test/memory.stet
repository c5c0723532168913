// Holds the built program to four bits per pattern, by the most memory that it had in use at once.
// These rings are large enough that it needs no fixed amount on top.
import ./support/peak { check_peak }

// These rules have the largest cores, the most groups or the most stations.
const hungriest = [30, 42, 60, 76, 90, 150, 204]

fn main() {
  for rule in 0..256 { check_memory(rule, 29, "") }
  for rule in hungriest {
    for lamps in 30..=32 { check_memory(rule, lamps, "") }
    check_memory(rule, 30, "--top 100000 --sort lead-in --ungrouped")
  }

  // Neither way of peeling may hold on to its millions of rows.
  for rule in [76, 204] { check_memory(rule, 28, "--all") }

  // Nor may a comparison hold on to one rule's memory while it maps the next.
  for lamps in [28, 30, 32] { check_peak("compare {lamps} --all", lamps) }
  check_peak("compare 30 --all --dark", 30)
}

fn check_memory(rule: Int, lamps: Int, options: Str) {
  check_peak("{rule} {lamps} {options}", lamps)
}
