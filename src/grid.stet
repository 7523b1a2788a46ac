// The magnet: a square Ising model whose edges wrap around.
import random

// The upper limit only keeps the arithmetic within 64 bits. Memory runs out long before it.
pub type Side = Int where 2 <= it <= 1_000_000

pub type Grid { side: Side, is_up: List<Bool> } where is_up.size == side * side

pub data Reading { energy: Int, magnetization: Int }

pub fn Grid.all_up(side: Side) -> Grid {
  claim result.side == side and every is_up in result.is_up { is_up }

  Grid { side, is_up: List.filled(side * side, true) }
}

pub fn Grid.random(side: Side, seed: u64) -> Grid {
  var rng = random.new(seed), is_up = List.filled(side * side, false)
  for edit spin in is_up { spin = rng.chance(0.5) }
  Grid { side, is_up }
}

// Returns the grid after `sweeps` passes over all of its spins.
//
// Each spin is drawn afresh given its neighbors (a heat bath). Metropolis flips in this fixed order
// would never reach some states of a small grid.
pub fn Grid.swept(self, temperature: F64, sweeps: Int, seed: u64) -> Grid {
  chances = [0, 1, 2, 3, 4].map(up_neighbors => chance_of_up(up_neighbors, temperature))
  var rng = random.new(seed), grid = copy self
  for _ in 0..sweeps {
    for row in 0..@side {
      for column in 0..@side {
        chance = chances[grid.up_neighbors(row, column)]
        grid.is_up[row * @side + column] = rng.float() < chance
      }
    }
  }

  grid
}

// Each pair of neighbors adds -1 to the energy if they agree, and 1 if they don't.
pub fn Grid.reading(self) -> Reading {
  var energy = 0, magnetization = 0
  for row in 0..@side {
    for column in 0..@side {
      spin = @spin(row, column)
      energy -= spin * (@spin(@after(row), column) + @spin(row, @after(column)))
      magnetization += spin
    }
  }

  Reading { energy, magnetization }
}

fn chance_of_up(up_neighbors: Int, temperature: F64) -> F64 {
  field = 2.0 * F64(up_neighbors) - 4.0
  1.0 / (1.0 + (-2.0 * field / temperature).exp())
}

fn Grid.up_neighbors(self, row: Int, column: Int) -> Int {
  Int(@is_up_at(@before(row), column))
    + Int(@is_up_at(@after(row), column))
    + Int(@is_up_at(row, @before(column)))
    + Int(@is_up_at(row, @after(column)))
}

fn Grid.spin(self, row: Int, column: Int) -> Int {
  if @is_up_at(row, column) { 1 } else { -1 }
}

fn Grid.is_up_at(self, row: Int, column: Int) -> Bool { @is_up[row * @side + column] }

fn Grid.before(self, index: Int) -> Int {
  if index == 0 { @side - 1 } else { index - 1 }
}

fn Grid.after(self, index: Int) -> Int {
  if index == @side - 1 { 0 } else { index + 1 }
}
