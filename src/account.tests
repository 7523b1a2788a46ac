import ./cluster { Scenario }
import ./fit { Fit }
import ./network { Traffic }
import ./placement { Placement }
import ./samples { small_experiment }
import ./worker { Plan }

test "the account gives each figure of the run" {
  plan = Plan { experiment: small_experiment(copies: 4), rounds: 3, workers: 2 }
  run = Run {
    ..cluster.run(plan, Scenario {}),
    time: 1_234_567us,
    log: [LogEntry { at: 2005us, worker: 1, news: :crashed }],
    jobs: [9, 8],
    traffic: Traffic { sent: 70, lost: 20, duplicated: 6, grids: 3 },
  }

  expect account(run.log, totals(run), none).lines() == [
    "    2.005 ms  worker 1 crashes",
    "Finished in 1234.567 ms of simulated time",
    "Jobs by worker: 9 8 (5 done again)",
    "Messages: 70 sent, 20 lost, 6 duplicated",
    "Grids sent: 3, as backups or to new hosts",
  ]
}

test "the account tells when each trial ends, and its totals include the trials" {
  fit = Fit { goal: 100, trial_rounds: 50, max_copies: 3 }
  plan = Plan { experiment: small_experiment(copies: 2), rounds: 10, workers: 1, fit }
  run = cluster.run(plan, Scenario {})
  expect account(run.log, totals(run), none).lines()[..6] == [
    "    0.100 ms  worker 0 ends trial 1, with 2 copies",
    "    0.100 ms  worker 0 places the copies on workers 0 0 0",
    "    0.250 ms  worker 0 ends trial 2, with 3 copies",
    "    0.250 ms  worker 0 places the copies on workers 0 0 0",
    "Finished in 0.280 ms of simulated time",
    "Jobs by worker: 280 (0 done again)",
  ]
}

test "the line about slots has plain digits, and the most of any one placement" {
  log = [1200, 1500, 3].map(copies => {
    LogEntry { at: 0s, worker: 0, news: :placed(Placement.first(copies, 1)) }
  })

  expect slots_line(log, 1499)
    == "Went beyond --slots 1499: up to 1500 copies were placed on one worker."
  expect slots_line(log, 1500) is none and slots_line(log, none) is none
}
