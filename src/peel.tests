fn is_on_cycle(next: [Id], id: Int) -> Bool {
  var now = id
  for _ in next {
    now = next[now]
    if now == id { return true }
  }

  false
}

test "peeling any map leaves just its cycles" (targets: List<u8>) {
  next = targets.map(target => Id(Int(target) % targets.size))
  peeled = peel(next)
  for id in 0..next.size {
    has_predecessor = next.has(Id(id))
    expect peeled.unreachable.has(id) == not has_predecessor
    expect peeled.on_cycle.has(id) == is_on_cycle(next, id)
    expect peeled.order.count(each => each == id)
      == Int(has_predecessor and not is_on_cycle(next, id))
  }

  for at, id in peeled.order { expect not peeled.order[..at].has(next[id]) }
}

test "a long chain is peeled from its far end" {
  peeled = peel(List.filled_by(200, id => Id(max(id - 1, 0))))
  expect peeled.unreachable.list() == [199] and peeled.on_cycle.list() == [0]
  expect peeled.order == List.filled_by(198, at => Id(198 - at))
}
