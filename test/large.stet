// Follows every necklace on a few rings that are too large for test/middling.stet's model.
import ./support/necklaces { check_against_necklaces }

// Two are peeled by chains, and two to a core.
fn main() { check_against_necklaces([30, 106, 110, 184], 28) }
