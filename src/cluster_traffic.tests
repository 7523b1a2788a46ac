// How many grids and messages simulated workers send.
import random
import ./cluster { FewWorkers, Run, Scenario, placements, run }
import ./experiment { Experiment }
import ./incidents { Outage, SpeedChange }
import ./model { entries_of }
import ./network { Conditions }
import ./placement { Placement, Slots }
import ./samples { small_experiment }
import ./worker { Plan }

test "swaps move no grids" {
  done = run(Plan { experiment: small_experiment(), rounds: 31, workers: 4 }, Scenario {})
  expect done.traffic.grids == 0
  expect entries_of(done.ledger).any(entries => entries[0].next_rung == 1)
}

// How often a worker came to host a copy whose grid was elsewhere.
fn moves(done: Run, workers: Int) -> Int {
  var hosts = Placement.first(done.ledger.experiment.copies, workers).hosts, count = 0
  for entry in done.log {
    if entry.news is :restarted { count += hosts.count(host => host == entry.worker) }
    :placed(placement) = entry.news else continue
    for id, host in placement.hosts { count += Int(host != hosts[id]) }
    hosts = placement.hosts
  }

  count
}

test "if no message is lost, a move costs at most two grids, however long they take" (seed: u64) {
  set_time_limit(120s)

  // A grid takes up to four heartbeats to arrive. The run is too short for backups.
  var rng = random.new(seed)
  experiment = Experiment { ..small_experiment(seed, 3, :ordered), side: rng.between(300, 800) }
  job_time = experiment.spins() / 10
  workers = rng.between(2, 4)
  latency = rng.below(300) * 1us
  var scenario = Scenario { network: Conditions { seed, latency, duplicates: rng.below(101) } }
  for _ in 0..rng.between(1, 3) {
    worker = rng.below(workers)
    at = rng.between(job_time, 3 * job_time) * 1us
    if rng.chance(0.3) {
      until = at + rng.between(1, job_time) * 1us
      scenario.crashes.push(Outage { workers: [worker], from: at, until })
    } else {
      scenario.speed_changes.push(SpeedChange { worker, speed: [1, 30, 100][rng.below(3)], at })
    }
  }

  done = run(Plan { experiment, rounds: 4, workers }, scenario)
  expect done.traffic.grids <= 2 * moves(done, workers)
}

test "waiting for a slow worker that slots keep in use takes few messages besides heartbeats" {
  experiment = Experiment { ..small_experiment(), side: 16, sweeps: 20, copies: 400 }
  plan = Plan { experiment, rounds: 2, workers: 4, slots: 100 }
  done = run(plan, Scenario { speed_changes: [SpeedChange { worker: 3, speed: 1 }] })
  expect done.jobs == [200, 200, 200, 200] and done.time < 1030ms
  expect done.traffic.sent < 12 * (1030 / 2) + 25 * 800
}

test "workers that wait quietly aren't taken for down when heartbeats are lost" {
  experiment = Experiment { ..small_experiment(), side: 16, sweeps: 20, copies: 400 }
  scenario = Scenario {
    network: Conditions { seed: each(1, 2, 3), loss: each(30, 50) },
    speed_changes: [SpeedChange { worker: 3, speed: 1 }],
  }

  // The sweeps take 512 ms.
  done = run(Plan { experiment, rounds: 1, workers: 4, slots: 100 }, scenario)
  expect placements(done) == [] and done.time < 560ms
}

type ManyCopies = Int where 2 <= it <= 300

test "however long a round lasts, each copy says little in it if nothing is lost" (
  seed: u64,
  copies: ManyCopies,
  workers: FewWorkers,
  has_slots: Bool,
) {
  // A job takes up to a heartbeat.
  var rng = random.new(seed)
  var scenario = Scenario {}
  for worker in 0..workers {
    scenario.speed_changes.push(SpeedChange { worker, speed: [1, 2, 10, 1000][rng.below(4)] })
  }

  experiment = Experiment { ..small_experiment(seed), side: 10, sweeps: 20, copies }
  slots: Slots? = if has_slots { copies.ceil_div(workers) } else { none }
  done = run(Plan { experiment, rounds: 2, workers, slots }, scenario)

  // That leaves room for an offer and an outcome, each said a dozen times.
  heartbeats = (done.time / scenario.network.heartbeat() + 1) * workers * (workers - 1)
  expect done.traffic.sent - heartbeats <= 2 * copies * 24
}
