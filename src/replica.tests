import ./samples { small_experiment }

fn swept_copy(seed: u64, id: CopyId) -> Replica {
  var replica = Replica.new(small_experiment(seed), id)
  replica.sweep()
  replica
}

fn Replica.made_offer(self) -> Offer { @offer() else panic("it has swept") }

test "a copy has nothing to offer until it has swept" {
  expect Replica.new(small_experiment(), 0).offer() is none
}

test "partners share out their two rungs, and keep their grids" (seed: u64) {
  cold = swept_copy(seed, 0)
  hot = swept_copy(seed, 1)
  var first = copy cold, second = copy hot
  outcome = first.settle(hot.made_offer())
  _ = second.settle(cold.made_offer())

  expect [first.rung, second.rung].sorted() == [0, 1]
  expect first.grid == cold.grid and second.grid == hot.grid
  expect first.round == 1 and not first.has_swept()
  expect outcome.entry == Entry { holder: 0, reading: cold.grid.reading(), next_rung: first.rung }
  expect outcome.offer() == cold.made_offer()
}
