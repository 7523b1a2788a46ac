import ./samples { small_experiment }

test "the ladder rises by a constant factor" {
  experiment = small_experiment(copies: 3)
  expect [0, 1, 2].map(rung => experiment.temperature(rung)) == [2.0, 4.0, 8.0]
}

test "no two draws share a seed" {
  var seeds = Set<u64>()
  for seed in 0..4 {
    experiment = small_experiment(u64(seed))
    for purpose in Purpose.all {
      for round in 0..4 {
        for rung in 0..4 { expect seeds.add(experiment.seed_for(purpose, round, rung)) }
      }
    }
  }
}
