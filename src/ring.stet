// A ring of lamps under an elementary rule. A whole pattern is one word, and is stepped at once.
import ./symmetry { is_rotation_count }

pub const max_lamps = 32

pub type Lamps = Int where 1 <= it <= max_lamps

// Lamp i is bit i. The highest lamp is drawn first, so a lamp's left neighbor is the next bit up.
pub type Pattern = u32

pub const all_dark: Pattern = 0

// Bit 4 * left + 2 * middle + right of the rule says whether the middle lamp is lit next.
pub data Ring { rule: u8, lamps: Lamps }

pub inline fn Ring.pattern_count(self) -> Int { 1 << @lamps }

pub inline fn Ring.all_lit(self) -> Pattern {
  claim result == @pattern_count() - 1

  u32.max_value() >> (max_lamps - @lamps)
}

// Moves every lamp to the left, and those that fall off come back on the right.
pub inline fn Ring.rotate(self, pattern: Pattern, places: Int) -> Pattern {
  require 0 <= places < @lamps
  claim result <= @all_lit()

  // The right shift is in two parts, since it may be by the whole word.
  ((pattern <<% places) | ((pattern >> 1) >> (@lamps - 1 - places))) & @all_lit()
}

// Returns how many different patterns the rotations of this one make, counting itself.
pub fn Ring.rotation_count(self, pattern: Pattern) -> Lamps {
  claim is_rotation_count(self, pattern, result)

  for places in 1..@lamps {
    if @rotate(pattern, places) == pattern { return places }
  }

  @lamps
}

pub simd fn Ring.smallest_rotation(self, pattern: Pattern) -> Pattern {
  var smallest = pattern
  for places in 0..max_lamps {
    smallest = min(smallest, @rotate(pattern, min(places, @lamps - 1)))
  }

  smallest
}

pub inline fn Ring.step(self, pattern: Pattern) -> Pattern {
  claim result <= @all_lit()
  claim if pattern <= @all_lit() {
    every lamp in 0..max_lamps {
      if lamp < @lamps { is_lit(result, lamp) == is_lit_next(self, pattern, lamp) }
    }
  } by bits

  left = (pattern >> 1) | (pattern <<% (@lamps - 1))
  right = (pattern <<% 1) | (pattern >> (@lamps - 1))
  next_lamps(@rule, left, pattern, right) & @all_lit()
}

// Applies the rule at every bit of a word, given each lamp and its neighbors at that bit.
pub inline fn next_lamps(rule: u8, left: u32, middle: u32, right: u32) -> u32 {
  if_left_dark = choose(middle, by_right(rule, 0b010, right), by_right(rule, 0b000, right))
  if_left_lit = choose(middle, by_right(rule, 0b110, right), by_right(rule, 0b100, right))
  choose(left, if_left_lit, if_left_dark)
}

// Picks one of two adjacent bits of the rule for each lamp, by its right neighbor.
inline fn by_right(rule: u8, first_bit: Int, right: Pattern) -> Pattern {
  require 0 <= first_bit <= 6

  choose(right, spread(rule >> (first_bit + 1)), spread(rule >> first_bit))
}

// Copies the lowest bit to every lamp.
inline fn spread(bits: u8) -> Pattern { 0 -% u32(bits & 1) }

inline fn choose(by_lamp: Pattern, if_lit: Pattern, if_dark: Pattern) -> Pattern {
  if_dark ^ (by_lamp & (if_lit ^ if_dark))
}

// Draws a lit lamp as # and a dark one as a period.
pub fn Ring.draw(self, pattern: Pattern) -> Text {
  claim result.size == @lamps
  claim every at in 0..@lamps {
    result.bytes[at] == if is_lit(pattern, @lamps - 1 - at) { '#' } else { '.' }
  }

  var drawing = ""
  for lamp in reverse 0..@lamps {
    drawing.push(if (pattern >> lamp) & 1 == 1 { '#' } else { '.' })
  }

  drawing
}

// The rule, a lamp at a time.
pub spec fn is_lit_next(ring: Ring, pattern: Pattern, lamp: Int) -> Bool {
  left = is_lit(pattern, if lamp == ring.lamps - 1 { 0 } else { lamp + 1 })
  right = is_lit(pattern, if lamp == 0 { ring.lamps - 1 } else { lamp - 1 })
  is_lit(u32(ring.rule), 4 * Int(left) + 2 * Int(is_lit(pattern, lamp)) + Int(right))
}

pub spec fn is_lit(pattern: Pattern, lamp: Int) -> Bool {
  0 <= lamp < max_lamps and (pattern >> lamp) & 1 == 1
}

pub spec fn has_no_predecessor(ring: Ring, pattern: Pattern) -> Bool {
  every start: Pattern { start > ring.all_lit() or ring.step(start) != pattern }
}
