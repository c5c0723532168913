// Follows every necklace for every rule on 25 lamps, and for a maker's shortlist on the largest
// rings.
import ../test/support/necklaces { check_against_necklaces }

fn main() {
  check_against_necklaces(List.filled_by(256, rule => rule), 25)
  check_against_necklaces([22, 30, 45, 54, 73, 90, 106, 110, 150, 154, 170, 184, 232], 30)
  check_against_necklaces([45, 150], 31)
  check_against_necklaces([30, 110], 32)
}
