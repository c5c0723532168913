import ./plain

test "each id of any map has the fate that following it gives" (targets: List<u8>) {
  links = targets.map(target => Id(Int(target) % targets.size))
  fates = Fates.of(links, id => id % 3 + 1)
  expect fates.firsts.is_sorted()
  for id in 0..links.size {
    expected = plain.fate(id, now => links[now])
    var now = id, steps = 0
    for _ in 0..expected.lead_in { (now, steps) = (links[now], steps + now % 3 + 1) }
    expect fates.firsts[fates.cycles[id]] == expected.cycle and fates.lead_in(id) == steps
  }
}

test "cycles can be more than the walkers, or each be shared by several" {
  count = each(1, 5, 40)
  fates = Fates.of(List.filled_by(4000, id => Id((id + 7 * count) % 4000)), _ => 1)
  expect fates.firsts == List.filled_by(count, id => Id(id))
  expect fates.cycles == List.filled_by(4000, id => u32(id % count))
}
