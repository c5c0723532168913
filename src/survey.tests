// A survey takes the groups in series and out of order. 18 lamps make enough parts for several
// rounds.
test "a survey finds what going through every group in order does" {
  set_time_limit(120s)
  (rule, order, is_grouped) = each(
    (30, Order.starts, true),
    (45, Order.lead_in, false),
    (106, Order.period, true),
    (154, Order.starts, false),
    (170, Order.period, true),
    (150, Order.beat, false),
    (76, Order.lead_in, true),
  )

  ring = Ring { rule: u8(rule), lamps: 18 }
  atlas = Atlas.new(ring)
  var totals = Totals.new(20), leaders = Ranking.new(25, order)
  atlas.each_group((group, _) => {
    totals.add(group)
    each_row(ring, is_grouped, group, row => leaders.offer(row))
  })

  survey = Survey.of(atlas, 20, 25, order, is_grouped)
  expect survey.totals == totals and survey.leaders.best() == leaders.best()
}
