// Checks every rule on every ring: against the model up to 24 lamps, and beyond that by what can be
// known without it. Each ring's comparison is checked against the rules' own reports.
import cores
import ../test/support/comparison { check_comparison }
import ../test/support/full_size { check_every_rule }
import ../test/support/middling { check_against_model }

fn main() {
  for lamps in 1..=24 {
    _ = cores.map(List.filled_by(256, rule => rule), rule => {
      check_against_model(rule, lamps)
      true
    })

    check_comparison(lamps)
    Console.print("{lamps} lamps: passed")
  }

  for lamps in 25..=32 {
    check_every_rule(lamps)
    check_comparison(lamps)
    Console.print("{lamps} lamps: passed")
  }
}
