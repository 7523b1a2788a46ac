fn drawn(rows: [Str]) -> Grid {
  Grid { side: rows.size, is_up: rows.flat_map(row => row.bytes.map(cell => cell == '+')) }
}

test "the energy counts each bond once, including those that wrap around" {
  expect drawn(["+++", "+++", "+++"]).reading() == Reading { energy: -18, magnetization: 9 }
  expect drawn(["+--", "---", "---"]).reading() == Reading { energy: -10, magnetization: -7 }
  expect drawn(["+++", "---", "---"]).reading() == Reading { energy: -6, magnetization: -3 }
  expect drawn(["+-", "-+"]).reading() == Reading { energy: 8, magnetization: 0 }
}

test "near absolute zero, a stray spin joins its neighbors" (seed: u64) {
  cooled = drawn(["+++", "+++", "++-"]).swept(0.001, 1, seed)
  expect cooled == drawn(["+++", "+++", "+++"])
}

test "sweeps visit the states of a 2 by 2 grid as often as Boltzmann says" {
  // Two states have an energy of -8, twelve have 0 and two have 8.
  temperature = 3.0
  weight = (8.0 / temperature).exp()
  exact = (-16.0 * weight + 16.0 / weight) / (2.0 * weight + 12.0 + 2.0 / weight)

  var grid = Grid.random(2, 0), total = 0
  for sweep in 1..=20_000 {
    grid = grid.swept(temperature, 1, u64(sweep))
    total += grid.reading().energy
  }

  expect (F64(total) / 20_000.0 - exact).abs() < 0.15
}

// The heat bath as a textbook gives it. The textbook run shares the real grid, so it can't see a
// mistake in that.
fn plain_swept(grid: Grid, temperature: F64, sweeps: Int, seed: u64) -> List<Bool> {
  n = grid.side
  var spins = grid.is_up.map(is_up => if is_up { 1 } else { -1 }), rng = random.new(seed)
  for step in 0..sweeps * n * n {
    (row, column) = (step / n % n, step % n)
    around = [(1, 0), (n - 1, 0), (0, 1), (0, n - 1)]
    field = around.sum(((down, right)) => spins[(row + down) % n * n + (column + right) % n])
    weight_up = (F64(field) / temperature).exp()
    weight_down = (-F64(field) / temperature).exp()
    spins[row * n + column] = if rng.float() < weight_up / (weight_up + weight_down) {
      1
    } else {
      -1
    }
  }

  spins.map(spin => spin == 1)
}

type SmallSide = Int where 2 <= it <= 7
type FewSweeps = Int where 1 <= it <= 25

test "each sweep draws every spin once, by its Boltzmann weight" (
  seed: u64,
  side: SmallSide,
  sweeps: FewSweeps,
) {
  temperature = each(0.5, 2.3, 10.0)
  grid = Grid.random(side, ~seed)
  expect grid.swept(temperature, sweeps, seed).is_up == plain_swept(grid, temperature, sweeps, seed)
}
