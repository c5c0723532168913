// Rules are twins if swapping left with right, lit with dark, or both, turns one into the other.
// They have the same fates, with the patterns swapped in the same way, so one can stand for all.
part proofs/twins

import ./ring { Pattern, Ring, all_dark, is_lit, is_lit_next }
import ./symmetry { after, is_rotation }

// What's swapped. Swapping neither makes a rule its own twin.
pub data Swap { sides: Bool, colors: Bool }

pub fn Swap.of_rule(self, rule: u8) -> u8 {
  var twin = rule

  // Only the neighborhoods 001 and 100, and 011 and 110, aren't their own mirror images.
  if @sides {
    twin = (twin & 0b1010_0101) | ((twin & 0b0000_1010) << 3) | ((twin & 0b0101_0000) >> 3)
  }

  if @colors { twin = ~twin.reverse_bits() }
  twin
}

fn are_twins(rule: u8, other: u8) -> Bool {
  other == rule
    or other == Swap { sides: true, colors: false }.of_rule(rule)
    or other == Swap { sides: false, colors: true }.of_rule(rule)
    or other == Swap { sides: true, colors: true }.of_rule(rule)
}

// Returns true if lit has to be swapped with dark to turn the rule into this twin of it.
pub fn swaps_colors(rule: u8, twin: u8) -> Bool {
  claim if are_twins(rule, twin) {
    Swap { sides: false, colors: result }.of_rule(rule) == twin
      or Swap { sides: true, colors: result }.of_rule(rule) == twin
  }

  twin != rule and twin != Swap { sides: true, colors: false }.of_rule(rule)
}

// Rules that share a row: the smallest, and the others in rising order.
pub data Twins { rule: u8, others: List<u8> }

pub fn Twins.count(self) -> Int { 1 + @others.size }

pub spec fn Twins.has(self, rule: u8) -> Bool { @rule == rule or @others.has(rule) }

// Returns the first rule with its mirror image, and then the rest, if there are any.
pub fn Twins.split_by_colors(self) -> (Twins, Twins?) {
  claim every rule: u8 {
    result.0.has(rule) == (@has(rule) and not swaps_colors(@rule, rule))
  }

  claim every rule: u8 {
    (result.1 is some(rest) and rest.has(rule)) == (@has(rule) and swaps_colors(@rule, rule))
  }

  alike = Twins { rule: @rule, others: @others.filter(other => not swaps_colors(@rule, other)) }
  swapped = @others.filter(other => swaps_colors(@rule, other))
  (alike, swapped.first().map(rule => Twins { rule, others: swapped[1..] }))
}

// Gathers these rules, and no others, in the order of their smallest. Repeats count once.
pub fn among(rules: [u8]) -> List<Twins> {
  claim every twins in result { twins.are_among(rules, 256) }
  claim every rule in rules { is_listed(result, rule) }

  // Twins aren't split between rows.
  claim every later in 0..result.size {
    every earlier in 0..later { not are_twins(result[earlier].rule, result[later].rule) }
  }

  var found = List<Twins>()
  for number in 0..256 {
    invariant every twins in found { twins.are_among(rules, number) }
    invariant every rule in rules {
      if rule < number { is_listed(found, rule) }
    }

    rule = u8(number)
    if not rules.has(rule) { continue }
    if found.find_where(twins => are_twins(twins.rule, rule)) is some(at) {
      found[at].others.push(rule)
    } else {
      found.push(Twins { rule, others: [] })
    }
  }

  found
}

// They really are twins, the first is the smallest, and all are named and below the limit.
spec fn Twins.are_among(self, rules: [u8], limit: Int) -> Bool {
  rules.has(@rule) and @rule < limit and every other in @others {
    rules.has(other) and @rule < other < limit and are_twins(@rule, other)
  }
}

spec fn is_listed(found: [Twins], rule: u8) -> Bool {
  any twins in found { twins.rule == rule or twins.others.has(rule) }
}
