// Rules are twins if swapping left with right, lit with dark, or both, turns one into the other.
// They have the same fates, with the patterns swapped in the same way, so one can stand for all.

// What's swapped. Swapping neither makes a rule its own twin.
pub data Swap { sides: Bool, colors: Bool }

pub fn Swap.of_rule(self, rule: u8) -> u8 {
  var twin = rule

  // Only the neighborhoods 001 and 100, and 011 and 110, aren't their own mirror images.
  if @sides {
    twin = (twin & 0b1010_0101) | ((twin & 0b0000_1010) << 3) | ((twin & 0b0101_0000) >> 3)
  }

  if @colors { twin = ~twin.reverse_bits() }
  twin
}

// Returns the smallest of a rule's twins, counting itself. Just its twins have the same one.
fn smallest_twin(rule: u8) -> u8 {
  mirrored = Swap { sides: true, colors: false }.of_rule(rule)
  inverted = Swap { sides: false, colors: true }.of_rule(rule)
  both = Swap { sides: true, colors: true }.of_rule(rule)
  min(min(rule, mirrored), min(inverted, both))
}

// Rules that share a row: the smallest, and the others in rising order.
pub data Twins { rule: u8, others: List<u8> }

pub fn Twins.count(self) -> Int { 1 + @others.size }

// Gathers these rules, and no others, in the order of their smallest. Repeats count once.
pub fn among(rules: [u8]) -> List<Twins> {
  var found = List<Twins>()
  for number in 0..256 {
    rule = u8(number)
    if not rules.has(rule) { continue }
    if found.find_where(twins => smallest_twin(twins.rule) == smallest_twin(rule)) is some(at) {
      found[at].others.push(rule)
    } else {
      found.push(Twins { rule, others: [] })
    }
  }

  found
}
