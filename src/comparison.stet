// Ranks rules by how many starts stay lively.
import ./atlas { Atlas }
import ./liveliness { Bar }
import ./ring { Lamps, Ring, all_dark }
import ./survey { Survey }
import ./totals { Kinds }
import ./twins { Twins, swaps_colors }

pub type Order = lively | beat | lead_in

// The figures that some twins share. `dark` is there only if it was asked for.
pub data Entry { twins: Twins, kinds: Kinds, dark: Int?, longest_beat: Int, longest_lead_in: Int }

// Returns an entry for each set of twins among the rules, highest first. A set whose dark counts
// differ gets two.
pub fn ranked(lamps: Lamps, rules: [u8], bar: Bar, order: Order, counts_dark: Bool) -> List<Entry> {
  claim every entry in result { entry.kinds.total() == 1 << lamps }

  // Each atlas already uses all the cores. They take turns, so that only one is in memory.
  var entries =
    twins.among(rules).flat_map(some_twins => entries_of(lamps, some_twins, bar, counts_dark))
  entries.sort_by(entry => entry.place(order))
  entries
}

// Surveys the smallest of the twins, just as its own report does.
fn entries_of(lamps: Lamps, twins: Twins, bar: Bar, counts_dark: Bool) -> List<Entry> {
  claim every entry in result { entry.kinds.total() == 1 << lamps }

  ring = Ring { rule: twins.rule, lamps }
  atlas = Atlas.new(ring)
  totals = Survey.of(atlas, bar).totals
  entry = Entry {
    twins,
    kinds: totals.kinds,
    dark: none,
    longest_beat: survey.checked_longest(atlas, totals, :beat).beat,
    longest_lead_in: totals.longest_lead_in(),
  }

  if not counts_dark { return [entry] }
  entry.with_dark(atlas.starts_frozen_at(all_dark), atlas.starts_frozen_at(ring.all_lit()))
}

// Takes how many starts end up dark under the first rule, and how many end up all lit. A twin that
// swaps lit with dark has the second as its dark count, so it keeps the row only if they're equal.
fn Entry.with_dark(self, dark: Int, lit: Int) -> List<Entry> {
  claim every entry in result {
    every rule: u8 {
      if entry.twins.has(rule) {
        entry.dark == if swaps_colors(@twins.rule, rule) { lit } else { dark }
      }
    }
  }

  // No rule is lost or added, no other figure changes, and a row isn't split for nothing.
  claim every rule: u8 {
    (any entry in result { entry.twins.has(rule) }) == @twins.has(rule)
  }

  claim every entry in result { Entry { ..entry, twins: @twins, dark: @dark } == self }
  claim result.size == 1 or (result.size == 2 and result[0].dark != result[1].dark)

  (alike, rest) = @twins.split_by_colors()
  if lit != dark and rest is some(swapped) {
    [Entry { ..self, twins: alike, dark }, Entry { ..self, twins: swapped, dark: lit }]
  } else {
    [Entry { ..self, dark }]
  }
}

// A smaller place is higher in the ranking.
fn Entry.place(self, order: Order) -> (Int, Int, Int, Int, u8) {
  score = match order {
    :lively => @kinds.lively
    :beat => @longest_beat
    :lead_in => @longest_lead_in
  }

  (-score, -@kinds.lively, -@kinds.brief, -@kinds.sliding, @twins.rule)
}
