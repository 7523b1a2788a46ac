// Where simulated workers put their copies, by speed and within their slots.
import ./cluster {
  FewWorkers, Scenario, fitted_plan, placements, random_scenario, run, sorted_placements,
  timed_plan,
}
import ./experiment { Experiment }
import ./incidents { Outage, SpeedChange }
import ./model { entries_of, plain_run }
import ./samples { FewCopies, SmallFit, small_experiment }
import ./worker { Plan }

test "a fast worker gets more copies, and gives them back when it slows down" {
  plan = timed_plan(2, rounds: 400)
  speed_changes: List<SpeedChange> = [
    SpeedChange { worker: 1, speed: 30 },
    SpeedChange { worker: 1, speed: 10, at: 30ms },
  ]

  done = run(plan, Scenario { speed_changes })
  expect placements(done) == [[1, 1, 0, 1], [0, 1, 0, 1]]
  expect entries_of(done.ledger) == plain_run(plan.experiment, 400)
}

test "a very slow worker doesn't hold the others back" {
  plan = timed_plan(4, rounds: 200)
  done = run(plan, Scenario { speed_changes: [SpeedChange { worker: 3, speed: 1 }] })

  // Waiting for its jobs would take 200 ms.
  expect done.time < 100ms and done.jobs[3] <= 3
}

test "among many workers, those that are really up get copies by their real speeds" {
  // Workers 2, 5, 8 and 11 crash. The speeds of the others add up to 36, so each has its share.
  speeds = [1, 8, 50, 2, 5, 50, 4, 1, 50, 10, 5, 50]
  scenario = Scenario {
    speed_changes: List.filled_by(12, worker => SpeedChange { worker, speed: speeds[worker] }),
    crashes: [Outage { workers: [2, 5, 8, 11], from: 1ms }],
  }

  experiment = Experiment { ..small_experiment(), side: 10, sweeps: 2, copies: 36 }
  done = run(Plan { experiment, rounds: 30, workers: 12 }, scenario)
  hosts = placements(done).last() else panic("the copies were placed")
  expect List.filled_by(12, id => hosts.count(host => host == id))
    == [1, 8, 0, 2, 5, 0, 4, 1, 0, 10, 5, 0]
}

test "workers go beyond their slots only while too few are up, and leftover grids take none" {
  plan = Plan { ..timed_plan(4, rounds: 300), slots: 1 }
  scenario = Scenario {
    speed_changes: [SpeedChange { worker: 3, speed: 1000 }],
    crashes: [Outage { workers: [0, 1], from: 15ms, until: 40ms }],
  }

  done = run(plan, scenario)
  expect sorted_placements(done) == [[2, 2, 3, 3], [0, 1, 2, 3]]
  expect entries_of(done.ledger) == plain_run(plan.experiment, 300)
}

test "each stage opens within the slots, until the fit outgrows them" {
  plan = Plan { ..fitted_plan(2), slots: 2 }
  done = run(plan, Scenario { speed_changes: [SpeedChange { worker: 1, speed: 40 }] })
  expect sorted_placements(done) == [[1, 1], [0, 1, 1], [0, 0, 1, 1, 1], [0, 0, 1, 1, 1]]
}

type FewSlots = Int where 1 <= it <= 3

test "whatever goes wrong, slots change no fit or record, and a survivor finishes" (
  seed: u64,
  copies: FewCopies,
  workers: FewWorkers,
  small: SmallFit?,
  slots: FewSlots,
) {
  fit = small.map(wanted => wanted.fit())
  plan = Plan { experiment: small_experiment(seed, copies), rounds: 40, workers, fit }
  done = run(Plan { ..plan, slots }, random_scenario(seed, workers))

  unlimited = run(plan, Scenario {})
  expect done.stage == unlimited.stage and done.ledger.rounds == unlimited.ledger.rounds
}

test "while enough workers stay up and in touch, none is given more than its slots" (
  seed: u64,
  workers: FewWorkers,
  slots: FewSlots,
) {
  // Any that crash are spares, and the rest have just enough room.
  copies = max(workers * slots, 2)
  needed = copies.ceil_div(slots)
  troubles = random_scenario(seed, needed + 2)
  crashes =
    troubles.crashes.map(crash => { Outage { ..crash, workers: crash.workers.map(id => id % 2) } })

  experiment = Experiment { ..small_experiment(seed), copies }
  plan = Plan { experiment, rounds: 150, workers: needed + 2, slots }
  done = run(plan, Scenario { speed_changes: troubles.speed_changes, crashes })
  for hosts in placements(done) {
    for id in 0..plan.workers { expect hosts.count(host => host == id) <= slots }
  }
}
