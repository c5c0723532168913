// Compares all the rules on a ring of the size that the spec names.
import ./support/comparison { check_comparison }

fn main() { check_comparison(30) }
