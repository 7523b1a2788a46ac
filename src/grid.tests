fn drawn(rows: [Str]) -> Grid {
  Grid { side: rows.size, is_up: rows.flat_map(row => row.bytes.map(cell => cell == '+')) }
}

test "the energy counts each bond once, including those that wrap around" {
  expect drawn(["+++", "+++", "+++"]).reading() == Reading { energy: -18, magnetization: 9 }
  expect drawn(["+--", "---", "---"]).reading() == Reading { energy: -10, magnetization: -7 }
  expect drawn(["+++", "---", "---"]).reading() == Reading { energy: -6, magnetization: -3 }
  expect drawn(["+-", "-+"]).reading() == Reading { energy: 8, magnetization: 0 }
}

test "near absolute zero, a stray spin joins its neighbors" (seed: u64) {
  cooled = drawn(["+++", "+++", "++-"]).swept(0.001, 1, seed)
  expect cooled == drawn(["+++", "+++", "+++"])
}

test "sweeps visit the states of a 2 by 2 grid as often as Boltzmann says" {
  // Two states have an energy of -8, twelve have 0 and two have 8.
  temperature = 3.0
  weight = (8.0 / temperature).exp()
  exact = (-16.0 * weight + 16.0 / weight) / (2.0 * weight + 12.0 + 2.0 / weight)

  var grid = Grid.random(2, 0), total = 0
  for sweep in 1..=20_000 {
    grid = grid.swept(temperature, 1, u64(sweep))
    total += grid.reading().energy
  }

  expect (F64(total) / 20_000.0 - exact).abs() < 0.15
}
