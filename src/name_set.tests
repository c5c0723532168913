type MiddlingRing = Int where 1 <= it <= 24

test "a set has just the names that were added, and numbers them in order" (
  lamps: MiddlingRing,
  words: [u32; lanes],
  is_added: [Bool; lanes],
) {
  ring = Ring { rule: 0, lamps }
  var names = words, added = List<Pattern>()
  for k, edit name in names {
    name = if k == 0 { ring.all_lit() } else { ring.smallest_rotation(name & ring.all_lit()) }
    if is_added[k] { added.push(name) }
  }

  var set = NameSet.new(ring)
  set.add_all(added)
  (numbered, in_order) = Numbered.of(set)
  expect in_order == Set.of(added).keys().sorted()
  thirds = List.filled_by(in_order.size / 3, k => Id(3 * k + 2))
  expect numbered.names_of(thirds) == thirds.map(id => in_order[id])
  members = numbered.set.has(names)
  var ids = Batch.of(names)
  numbered.replace_with_ids(edit ids)
  for k, name in names {
    expect (members >> k) & 1 == Int(added.has(name))
    if added.has(name) { expect in_order[ids.items()[k]] == name }
  }
}
