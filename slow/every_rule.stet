// Compares whole reports with the model, for every rule on every ring of up to 24 lamps.
import cores
import ../test/support/compare { compare }

fn main() {
  for lamps in 1..=24 {
    _ = cores.map(List.filled_by(256, rule => rule), rule => {
      compare(rule, lamps)
      true
    })

    Console.print("{lamps} lamps: all agree")
  }
}
