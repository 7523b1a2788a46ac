// How simulated workers get over crashes, cuts and lost messages.
import ./cluster {
  FewWorkers, NobodyLeft, Scenario, placements, random_scenario, run, sorted_placements, timed_plan,
}
import ./experiment { Experiment, Start }
import ./incidents { Outage, SpeedChange }
import ./model { entries_of, plain_run }
import ./network { Conditions }
import ./samples { FewCopies, small_experiment }
import ./worker { Plan }

test "any number of workers records the textbook run, on any network" (
  seed: u64,
  start: Start,
  copies: FewCopies,
  workers: FewWorkers,
  network: Conditions,
) {
  experiment = small_experiment(seed, copies, start)
  cuts = network.cuts.map(cut => Outage { ..cut, workers: cut.workers.map(id => id % workers) })
  scenario = Scenario { network: Conditions { ..network, cuts } }
  done = run(Plan { experiment, rounds: 8, workers }, scenario)
  expect entries_of(done.ledger) == plain_run(experiment, 8)
}

test "whatever goes wrong, a survivor finishes the textbook run" (
  seed: u64,
  start: Start,
  copies: FewCopies,
  workers: FewWorkers,
) {
  experiment = small_experiment(seed, copies, start)
  done = run(Plan { experiment, rounds: 80, workers }, random_scenario(seed, workers))
  expect entries_of(done.ledger) == plain_run(experiment, 80)
}

test "the others take over from a crashed keeper, and it gets copies again when it's back" {
  plan = timed_plan(2, rounds: 300)
  done = run(plan, Scenario { crashes: [Outage { workers: [0], from: 5ms, until: 40ms }] })
  expect placements(done) == [[1, 1, 1, 1], [0, 0, 1, 1]]
  expect entries_of(done.ledger) == plain_run(plan.experiment, 300)
}

test "a crash at any moment of an exchange leaves the record as it would have been" {
  plan = Plan { experiment: small_experiment(), rounds: 4, workers: 3 }
  from = each(0..40) * 25us
  until = if each(false, true) { from + 50us } else { 1h }
  done = run(plan, Scenario { crashes: [Outage { workers: [each(0..3)], from, until }] })
  expect entries_of(done.ledger) == plain_run(plan.experiment, 4)
}

test "if all crash, one that comes back starts again, once all of its outages are over" {
  crashes: List<Outage> = [
    Outage { workers: [0], from: 3ms, until: 1h },
    Outage { workers: [0], from: 4ms, until: 5ms },
  ]

  expect run(timed_plan(1), Scenario { crashes }).time == 1h + 8ms
}

test "if all crash for good, the run fails" {
  crashes: List<Outage> = [Outage { workers: [0, 1], from: each(0s, 1ms) }]
  expect run(timed_plan(2), Scenario { crashes }) fails NobodyLeft { .. }
}

test "a new host is handed the grid, and doesn't replay from the seed" {
  speed_changes: List<SpeedChange> = [SpeedChange { worker: 1, speed: 30, at: 50ms }]
  done = run(timed_plan(2, rounds: 300), Scenario { speed_changes })

  // It replays while it waits. That's at most 400 microseconds, or 12 jobs and one in hand.
  expect placements(done).size == 1 and done.jobs.sum() <= 4 * 300 + 13
}

test "after a crash, only the rounds since the last backup are replayed" {
  crashes: List<Outage> = [Outage { workers: [each(0..4)], from: 50ms }]
  done = run(timed_plan(4, rounds: 300), Scenario { crashes })
  expect placements(done).size == 1 and done.jobs.sum() <= 4 * 300 + 32 + 5
}

test "backups count even if the keeper completes rounds faster than the news of them travels" {
  speed_changes: List<SpeedChange> = [SpeedChange { worker: 0, speed: 500 }]
  crashes: List<Outage> = [Outage { workers: [0], from: 10ms }]
  done = run(timed_plan(2, rounds: 2000), Scenario { speed_changes, crashes })

  // All that the keeper sent arrives. So the survivor does again the round that was open, and at
  // most 32 before it. A few more jobs are done twice when the copies first move.
  expect done.jobs.sum() <= 4 * (2000 + 1 + 32) + 20
}

test "each side of a cut carries on with every copy, and they join up again" {
  plan = timed_plan(4, rounds: 300)
  cuts: List<Outage> = [Outage { workers: [2, 3], from: 5ms, until: 40ms }]
  done = run(plan, Scenario { network: Conditions { cuts } })

  expect sorted_placements(done) == [[0, 0, 1, 1], [2, 2, 3, 3], [0, 1, 2, 3]]
  expect entries_of(done.ledger) == plain_run(plan.experiment, 300)
}

test "the two sides of a cut that never ends never join up" {
  cuts: List<Outage> = [Outage { workers: [2, 3], from: 5ms }]
  done = run(timed_plan(4, rounds: 300), Scenario { network: Conditions { cuts } })
  expect sorted_placements(done) == [[0, 0, 1, 1], [2, 2, 3, 3]]
}

test "a lossy network costs time, and no work is done twice" {
  done = run(timed_plan(4), Scenario { network: Conditions { loss: 30, duplicates: 30 } })
  expect done.time > run(timed_plan(4), Scenario {}).time and done.jobs == [20, 20, 20, 20]
  expect 25 <= 100 * done.traffic.lost / done.traffic.sent <= 35 and done.traffic.duplicated > 0
}

test "recovery from lost messages is quick, in short rounds and in long ones" {
  // Without loss, the first takes just over a second, and the second 512 ms.
  (copies, rounds, loss, limit) =
    each((8, 1000, 10, 4500ms), (8, 1000, 50, 22s), (400, 10, 10, 530ms), (400, 10, 50, 650ms))

  experiment = Experiment { ..small_experiment(), side: 16, sweeps: 20, copies }
  done = run(Plan { experiment, rounds, workers: 4 }, Scenario { network: Conditions { loss } })
  expect done.time < limit
}

test "if every message is lost, a worker finishes alone" {
  plan = timed_plan(3)
  done = run(plan, Scenario { network: Conditions { loss: 100 } })
  expect entries_of(done.ledger) == plain_run(plan.experiment, 20)
}
