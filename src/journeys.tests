import ./cluster { Scenario }
import ./model { plain_run }
import ./samples { small_experiment }
import ./worker { Plan }

fn swaps_and_trips(rungs: List<Rung>) -> (Int, Int) {
  journey = Journey { rungs }
  (journey.swaps(), journey.round_trips(2))
}

test swaps_and_trips {
  [1]                            => (0, 0)
  [0, 0, 1, 0]                   => (2, 0)
  [2, 1, 0, 1, 2]                => (4, 0)
  [0, 1, 2, 2, 1, 2, 1, 0, 0]    => (6, 1)
  [1, 0, 1, 2, 1, 0, 1, 2, 1, 0] => (9, 2)
}

test "samples keep both ends of a journey" {
  expect Journey { rungs: [0, 1, 2, 3, 4] }.samples(3) == [0, 2, 4]
  expect Journey { rungs: [0, 1] }.samples(3) == [0, 1]
}

test "a journey is where the textbook run has that copy" (seed: u64) {
  experiment = small_experiment(seed)
  found = journeys(cluster.run(Plan { experiment, rounds: 6, workers: 2 }, Scenario {}).ledger)
  for round, entries in plain_run(experiment, 7) {
    for rung, entry in entries { expect found[entry.holder].rungs[round] == rung }
  }
}
