// Ranks rules by how many starts stay lively.
import ./atlas { Atlas }
import ./liveliness { Bar }
import ./ring { Lamps, Ring }
import ./survey { Survey }
import ./totals { Kinds }
import ./twins { Twins }

pub type Order = lively | beat | lead_in

// The figures that some twins share.
pub data Entry { twins: Twins, kinds: Kinds, longest_beat: Int, longest_lead_in: Int }

// Returns an entry for each set of twins among the rules, highest first.
pub fn ranked(lamps: Lamps, rules: [u8], bar: Bar, order: Order) -> List<Entry> {
  claim every entry in result { entry.kinds.total() == 1 << lamps }

  // Each atlas already uses all the cores. They take turns, so that only one is in memory.
  var entries = twins.among(rules).map(some_twins => Entry.of(lamps, some_twins, bar))
  entries.sort_by(entry => entry.place(order))
  entries
}

// Surveys the smallest of the twins, just as its own report does.
fn Entry.of(lamps: Lamps, twins: Twins, bar: Bar) -> Entry {
  claim result.kinds.total() == 1 << lamps

  ring = Ring { rule: twins.rule, lamps }
  atlas = Atlas.new(ring)
  totals = Survey.of(ring, atlas, bar, top: 0, order: :starts, is_grouped: true).totals
  Entry {
    twins,
    kinds: totals.kinds,
    longest_beat: survey.liveliest(atlas, totals).beat,
    longest_lead_in: totals.longest_lead_in(),
  }
}

// A smaller place is higher in the ranking.
fn Entry.place(self, order: Order) -> (Int, Int, Int, Int, u8) {
  score = match order {
    :lively => @kinds.lively
    :beat => @longest_beat
    :lead_in => @longest_lead_in
  }

  (-score, -@kinds.lively, -@kinds.brief, -@kinds.sliding, @twins.rule)
}
