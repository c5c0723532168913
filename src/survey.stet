// Adds up an atlas's groups and picks the leading rows, on all cores.
import parallel
import ./atlas { Atlas }
import ./group { Group }
import ./ranking { Order, Ranking, Top }
import ./ring { Ring }
import ./totals { Totals }

// The parts of a round are surveyed at once, and know only the leaders of the rounds before.
const parts_in_round = 64

pub data Survey { totals: Totals, leaders: Ranking }

pub fn Survey.of(ring: Ring, atlas: Atlas, top: Top, order: Order, is_grouped: Bool) -> Survey {
  var whole = Survey { totals: Totals {}, leaders: Ranking.new(top, order) }
  var done = 0
  while done < atlas.part_count() {
    // Each part keeps its own leaders, so the rounds are small until there are some to beat.
    round = min(done.clamp(4, parts_in_round), atlas.part_count() - done)
    parts = parallel.filled_by(round, k => {
      var totals = Totals {}, leaders = whole.leaders.challengers()
      atlas.each_group_in(done + k, group => {
        totals.add(group)
        offer_rows(edit leaders, ring, is_grouped, group)
      })

      Survey { totals, leaders }
    })

    for part in parts {
      whole.totals.join(part.totals)
      whole.leaders.join(part.leaders)
    }

    done += round
  }

  if whole.totals.starts != ring.pattern_count() {
    panic("every pattern reaches exactly one cycle")
  }

  whole
}

pub inline fn each_row<E>(ring: Ring, is_grouped: Bool, group: Group, visit: fn(Group) fails E) {
  if is_grouped {
    visit(group)
  } else {
    for number in 0..group.cycle.copies { visit(group.single(ring, number)) }
  }
}

inline fn offer_rows(edit leaders: Ranking, ring: Ring, is_grouped: Bool, group: Group) {
  // No copy ranks above the first, so most groups needn't be taken apart.
  if leaders.would_keep(if is_grouped { group } else { group.single(ring, 0) }) {
    each_row(ring, is_grouped, group, row => leaders.offer(row))
  }
}
