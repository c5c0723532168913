// Checks every rule on a ring of the size that the spec names.
import ./support/full_size { check_every_rule }

fn main() { check_every_rule(30) }
