// Adds up an atlas's groups and picks the leading rows, on all threads.
import parallel
import ./atlas { Atlas }
import ./cycle { Cycle }
import ./group { Group }
import ./liveliness { Bar }
import ./ranking { Order, Ranking, Top }
import ./ring { Pattern, Ring }
import ./rounds
import ./totals { Length, Totals }

pub data Survey { totals: Totals, leaders: Ranking }

// It picks no rows unless it's given a `top`.
pub fn Survey.of(
  atlas: Atlas,
  bar: Bar,
  top: Top = 0,
  order: Order = :starts,
  is_grouped: Bool = true,
) -> Survey {
  // This is checked on every call.
  claim result.totals.starts == atlas.ring.pattern_count()
  claim result.totals.kinds.total() == atlas.ring.pattern_count()

  ring = atlas.ring

  // It goes on even once the starts add up, or a count that's too high could hide other cycles.
  var whole = Survey { totals: Totals.new(bar), leaders: Ranking.new(top, order) }
  rounds.each(atlas.part_count(), round => {
    parts = parallel.map(round, part => {
      var totals = Totals.new(bar), leaders = whole.leaders.challengers()
      atlas.each_series_in(part, (first, patterns) => {
        totals.add(first, patterns.size)
        offer_rows(edit leaders, ring, is_grouped, first, patterns)
      })

      Survey { totals, leaders }
    })

    for part in parts {
      whole.totals.join(part.totals)
      whole.leaders.join(part.leaders)
    }
  })

  if whole.totals.starts != ring.pattern_count() {
    panic("every pattern reaches exactly one cycle")
  }

  whole
}

// Returns the cycle with the longest period or beat. A series' figures come from unproved code, so
// the cycle is measured again.
pub fn checked_longest(atlas: Atlas, totals: Totals, length: Length) -> Cycle {
  claim result.is_measured(atlas.ring) and length.of(result) == totals.longest(length)

  longest = totals.longest_cycle(length) else panic("there's a cycle")
  if atlas.measure(longest.pattern) != longest {
    panic("the longest period or beat is its cycle's")
  }

  longest
}

pub inline fn each_row<E>(ring: Ring, is_grouped: Bool, group: Group, visit: fn(Group) fails E) {
  if is_grouped {
    visit(group)
  } else {
    for single in group.ungrouped(ring) { visit(single) }
  }
}

// No group ranks above an earlier one of its series, and no copy above the first of its group. So
// most of them needn't be looked at.
inline fn offer_rows(
  edit leaders: Ranking,
  ring: Ring,
  is_grouped: Bool,
  first: Group,
  patterns: [Pattern],
) {
  for pattern in patterns {
    group = Group { ..first, cycle: Cycle { ..first.cycle, pattern } }
    if not leaders.would_keep(if is_grouped { group } else { group.single(ring, 0) }) { return }
    each_row(ring, is_grouped, group, row => leaders.offer(row))
  }
}
