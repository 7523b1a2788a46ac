fn parsed(line: Str) -> Options { cli.parse<Options>("tempering", line.words().list()) }

test "with no options, it's the run that README.md shows, with no faults" {
  options = parsed("")
  experiment = Experiment {
    seed: 1,
    start: :ordered,
    side: 16,
    sweeps: 20,
    copies: 8,
    spacing: :geometric(1.8, 3),
  }

  expect options.plan() == Plan { experiment, rounds: 1000, workers: 4 }
  expect options.warmup_rounds() == 100 and not options.csv

  network = Conditions { seed: 1, latency: 100us, loss: 0, duplicates: 0, cuts: [] }
  expect options.scenario() == Scenario { network, speed_changes: [], crashes: [] }
}

test "each option of the experiment reaches the plan" {
  options = parsed(
    "--seed 7 --start random --side 5 --copies 6 --coldest 0.125 --hottest 9 --rounds 30 --sweeps 3"
  )

  experiment = Experiment {
    seed: 7,
    start: :random,
    side: 5,
    sweeps: 3,
    copies: 6,
    spacing: :geometric(0.125, 9),
  }

  expect options.plan() == Plan { experiment, rounds: 30, workers: 4 }
}

test "listed temperatures reach the plan, with a copy for each" {
  experiment = parsed("--temperatures 0.5,2.269,7").plan().experiment
  expect List.filled_by(experiment.copies, rung => experiment.temperature(rung))
    == [0.5, 2.269, 7.0]
}

test "a fit reaches the plan, with its defaults or without" {
  expect parsed("--fit 25").plan().fit == Fit { goal: 25, trial_rounds: 200, max_copies: 100 }
  expect parsed("--fit 100 --trial-rounds 2 --max-copies 3").plan().fit
    == Fit { goal: 100, trial_rounds: 2, max_copies: 3 }
}

test "slots reach the plan, up to the most that there can be" {
  expect parsed("--slots 2").plan().slots == 2
  expect parsed("--slots 1000000 --workers 1000000").plan().slots == 1_000_000
}

test "each fault reaches the scenario, including those that never end" {
  options = parsed(
    "--workers 6 --speed 5=20 --speed 1=3@2ms --crash 0,4@1ms..3ms --crash 2@4ms --cut 3@5ms "
      + "--cut 1,5@6ms..7ms --latency 250us --loss 11 --duplicates 13 --network-seed 17"
  )

  cuts: List<Outage> = [
    Outage { workers: [3], from: 5ms },
    Outage { workers: [1, 5], from: 6ms, until: 7ms },
  ]

  expect options.plan().workers == 6
  expect options.scenario() == Scenario {
    network: Conditions { seed: 17, latency: 250us, loss: 11, duplicates: 13, cuts },
    speed_changes: [
      SpeedChange { worker: 5, speed: 20 },
      SpeedChange { worker: 1, speed: 3, at: 2ms },
    ],
    crashes: [
      Outage { workers: [0, 4], from: 1ms, until: 3ms },
      Outage { workers: [2], from: 4ms },
    ],
  }
}

fn warmup(line: Str) -> Int { parsed(line).warmup_rounds() }

test warmup {
  "--rounds 1"              => 0
  "--rounds 9"              => 0
  "--rounds 10"             => 1
  "--rounds 259"            => 25
  "--rounds 50 --warmup 0"  => 0
  "--rounds 50 --warmup 49" => 49
}
