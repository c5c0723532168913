test "a share never rounds to all or nothing" {
  ring = Ring { rule: 0, lamps: 32 }
  expect [0, 1, 1 << 29, (1 << 32) - 1, 1 << 32].map(count => share(ring, count))
    == ["0.00%", "<0.01%", "12.50%", "99.99%", "100.00%"]
}
