// Follows every necklace on a few rings that are too large for test/middling.stet's model.
import ./support/necklaces { compare_by_necklaces }

// Two are peeled by chains, and two to a core.
fn main() { compare_by_necklaces([30, 106, 110, 184], 28) }
