import ./cycle { Cycle }

// With so few values, there are many ties.
type Few = Int where 1 <= it <= 3
data Figures { period: Few, beat: Few, copies: Few, starts_each: Few, lead_in: Few }

test "it keeps what sorting all the groups would put first" (
  all_figures: List<Figures>,
  top: u8,
  order: Order,
) {
  var ranking = Ranking.new(top % 8, order), groups = List<Group>()
  for at, figures in all_figures {
    Figures { period, beat, copies, starts_each, lead_in } = figures
    cycle = Cycle { pattern: u32(at), period, beat: u32(beat), copies }
    groups.push(Group { cycle, starts_each, lead_in })
    ranking.offer(groups[at])
  }

  // Sorts are stable, so the last one decides, and the one before breaks its ties.
  groups.sort_by(group => -group.starts_each * group.cycle.copies)
  if order == :period { groups.sort_by(group => -group.cycle.period) }
  if order == :lead_in { groups.sort_by(group => -group.lead_in) }
  if order == :beat { groups.sort_by(group => -Int(group.cycle.beat)) }
  expect ranking.best() == groups.first_items(top % 8)

  // It's the same if the later groups are ranked apart, and then joined.
  in_order = groups.sorted_by(group => group.cycle.pattern)
  var joined = Ranking.new(top % 8, order)
  for batch in in_order.chunks(5) {
    var challengers = joined.challengers()
    for group in batch { challengers.offer(group) }
    joined.join(challengers)
  }

  expect joined.best() == ranking.best()
}
