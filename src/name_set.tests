import sim
import tasks

type MiddlingRing = Int where 1 <= it <= 24

test "a set has just the names that were added, and numbers them in order" (
  lamps: MiddlingRing,
  words: [u32; lanes],
  is_added: [Bool; lanes],
) {
  ring = Ring { rule: 0, lamps }
  var names = words, added = List<Pattern>()
  for k, edit name in names {
    name = if k == 0 { ring.all_lit() } else { ring.smallest_rotation(name & ring.all_lit()) }
    if is_added[k] { added.push(name) }
  }

  var set = NameSet.new(ring)
  set.add_all(added)
  (numbered, in_order) = Numbered.of(set)
  expect in_order == Set.of(added).keys().sorted()
  thirds = List.filled_by(in_order.size / 3, k => Id(3 * k + 2))
  expect numbered.names_of(thirds) == thirds.map(id => in_order[id])
  members = numbered.set.has(names)
  for k, name in names { expect (members >> k) & 1 == Int(added.has(name)) }
  var ids = Batch.of(added)
  numbered.replace_with_ids(edit ids)
  expect ids.items().map(id => in_order[id]) == added
}

test "a name that isn't a member doesn't get its neighbor's id" {
  var set = NameSet.new(Ring { rule: 0, lamps: 4 })
  set.add_all([0b0001, 0b0101])
  (numbered, _) = Numbered.of(set)
  name = u32(each(0b0000, 0b0011, 0b0101, 0b1111))

  sim.allow_panics(1)
  id = tasks.isolated(() => {
    var names = Batch.of([0b0001, name])
    numbered.replace_with_ids(edit names)
    names.items().last()
  }) catch _ {
    none
  }

  expect id == if name == 0b0101 { Id(1) } else { none }
}
