test "a batch of any size can be changed and filtered in place" {
  size = each(0, 1, 31, 32, 33, 70)
  items = List.filled_by(size, at => u32(at))
  var batch = Batch.of(items)
  for at in 0..batch.size by lanes {
    var words = batch.vector(at)
    for edit word in words { word += 1 }
    batch.set(at, words)
    expect batch.in_use(at).count_ones() == min(size - at, lanes)
  }

  expect batch.items() == items.map(item => item + 1)

  for at in 0..batch.rewind() by lanes {
    words = batch.vector(at)
    batch.add(words, vector.first_lanes(size - at) & vector.lanes_where(k => words[k] % 3 != 0))
  }

  expect batch.items() == items.map(item => item + 1).filter(item => item % 3 != 0)
}
