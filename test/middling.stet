// Checks whole reports against the model, on rings that need many parts and several rounds.
import cores
import ./support/middling { check_against_model }

// Waypoints have their full run of dark lamps from 24 lamps on, and names their longest tails.
const larger: List<(Int, Int)> = [
  // Peeled by chains, with junctions and without.
  (30, 24),
  (45, 24),
  (106, 24),
  (45, 23),
  (150, 22),
  (154, 21),

  // Peeled to a core, by a long leap and a short one. Rule 76 has so many groups that they're
  // counted in fewer shares, and rule 53 a core with lead-ins that's tagged in several chunks.
  (110, 24),
  (22, 22),
  (184, 22),
  (90, 22),
  (76, 23),
  (53, 23),
]

fn main() {
  var rings = copy larger
  for rule in 0..256 {
    for lamps in 13..=17 { rings.push((rule, lamps)) }
  }

  _ = cores.map(rings, ((rule, lamps)) => {
    check_against_model(rule, lamps)
    true
  })
}
