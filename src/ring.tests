fn history(ring: Ring, start: Pattern, rows: Int) -> List<Text> {
  var pattern = start, drawings = List<Text>()
  for _ in 0..rows {
    drawings.push(ring.draw(pattern))
    pattern = ring.step(pattern)
  }

  drawings
}

test "rules 30 and 110 draw their well-known triangles" {
  expect history(Ring { rule: 30, lamps: 7 }, 0b0001000, 4)
    == ["...#...", "..###..", ".##..#.", "##.####"]
  expect history(Ring { rule: 110, lamps: 5 }, 0b00001, 5)
    == ["....#", "...##", "..###", ".##.#", "#####"]
}

test "the ends of the widest ring are neighbors" {
  ring = Ring { rule: 90, lamps: 32 }
  expect ring.step(1) == 0x8000_0002 and ring.step(0x8000_0000) == 0x4000_0001
  expect ring.rotate(0x8000_0002, 1) == 5 and ring.rotate(5, 0) == 5 and ring.rotate(2, 31) == 1
}

test "a single lamp is both of its own neighbors" {
  expect history(Ring { rule: 0b0000_0001, lamps: 1 }, 0, 3) == [".", "#", "."]
  expect history(Ring { rule: 0b1000_0000, lamps: 1 }, 1, 2) == ["#", "#"]
}
