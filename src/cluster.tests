// This file has the helpers, and the tests of the simulation itself. Those of what the workers do
// in it have a file for each subject, such as cluster_recovery.tests.
import random
import ./experiment { Experiment }
import ./fit { Fit }
import ./incidents { Outage }
import ./samples { FewCopies, SmallFit, small_experiment }

pub type FewWorkers = Int where 1 <= it <= 5

// A job takes 100 microseconds, as does the quickest message.
pub fn timed_plan(workers: Int, rounds: Int = 20) -> Plan {
  Plan { experiment: Experiment { ..small_experiment(), side: 10, sweeps: 10 }, rounds, workers }
}

pub fn placements(done: Run) -> List<List<WorkerId>> {
  done.log.filter_map(entry => if entry.news is :placed(placement) {
    placement.hosts
  } else {
    none
  })
}

// For a test that cares how many copies each worker has, and not which.
pub fn sorted_placements(done: Run) -> List<List<WorkerId>> {
  placements(done).map(hosts => hosts.sorted())
}

// Enough trouble to overlap, on a run that's long enough to need backups.
pub fn random_scenario(seed: u64, workers: Int) -> Scenario {
  var rng = random.new(seed)
  var scenario = Scenario {
    network: Conditions {
      seed,
      latency: rng.below(600) * 1us,
      loss: [0, 0, 5, 30, 70][rng.below(5)],
      duplicates: rng.below(30),
    },
  }

  everyone = List.filled_by(workers, id => WorkerId(id))
  for _ in 0..rng.below(8) {
    from = rng.below(60_000) * 1us
    until = from + rng.between(1, [100, 30_000][rng.below(2)]) * 1us
    outage = Outage { workers: rng.sample(everyone, rng.between(1, workers)), from, until }
    match rng.below(4) {
      0 => scenario.crashes.push(outage)
      1 => scenario.network.cuts.push(outage)
      2 => scenario.network.cuts.push(Outage { ..outage, until: none })
      else => {
        speed = rng.between(1, 9)
        scenario.speed_changes.push(SpeedChange { worker: rng.below(workers), speed, at: from })
      }
    }
  }

  // All but one may crash for good.
  for id in rng.sample(everyone, rng.below(workers)) {
    scenario.crashes.push(Outage { workers: [id], from: rng.below(60_000) * 1us })
  }

  scenario
}

// Its trials have 2, 3 and 5 copies, and the real run has 5. So it needs 400 jobs.
pub fn fitted_plan(workers: Int) -> Plan {
  plan = timed_plan(workers, rounds: 40)
  fit = Fit { goal: 100, trial_rounds: 20, max_copies: 5 }
  Plan { ..plan, experiment: Experiment { ..plan.experiment, copies: 2 }, fit }
}

test "one worker does the jobs one after another, with no network" {
  done = run(timed_plan(1), Scenario {})
  expect done.time == 8ms and done.jobs == [80] and done.traffic.sent == 0
}

test "four workers on a perfect network take a quarter of the time" {
  done = run(timed_plan(4), Scenario { network: Conditions { latency: 0s } })
  expect done.time == 2ms and done.jobs == [20, 20, 20, 20]
}

test "the log has every placement that any worker goes by, but for the first deal" (
  seed: u64,
  copies: FewCopies,
  workers: FewWorkers,
  small: SmallFit?,
) {
  fit = small.map(wanted => wanted.fit())
  plan = Plan { experiment: small_experiment(seed, copies), rounds: 40, workers, fit }
  var cluster = Cluster.new(plan, random_scenario(seed, workers))
  while cluster.timeline.next() is some((id, happening)) and cluster.timeline.now < 90ms {
    cluster.apply(id, happening)
    worker = cluster.machines[id].worker else continue
    is_first_deal = worker.stage().number == 0
      and worker.placement() == Placement.first(worker.ledger().experiment.copies, workers)

    expect is_first_deal or cluster.log.any(entry => entry.news == :placed(worker.placement()))
  }
}

// The workers' tests would pass if no fault ever happened. Those below look at the faults
// themselves.

test "a duplicated message reaches its worker twice" {
  var cluster = Cluster.new(timed_plan(2), Scenario { network: Conditions { duplicates: 100 } })
  var statuses = 0
  while cluster.timeline.next() is some((id, happening)) and cluster.timeline.now < 2ms {
    if id == 1 and happening is :arrival(0, _, :status(_)) { statuses += 1 }
    cluster.apply(id, happening)
  }

  expect statuses == 2
}

fn is_down(scenario: Scenario, id: WorkerId, now: Duration) -> Bool {
  scenario.crashes.any(crash => {
    crash.workers.has(id) and crash.from <= now < (crash.until else 1000h)
  })
}

fn speed_at(scenario: Scenario, id: WorkerId, now: Duration) -> Int {
  changes = scenario.speed_changes.filter(change => change.worker == id and change.at <= now)
  changes.sorted_by(change => change.at).last()?.speed else 10
}

type SomeWorkers = Int where 1 <= it <= 8

test "each machine is up, beats and works just as the scenario says" (
  seed: u64,
  workers: SomeWorkers,
) {
  scenario = random_scenario(seed, workers)
  var cluster = Cluster.new(timed_plan(workers), scenario)
  var next_beat = List.filled(workers, 0s), earlier = 0s
  while cluster.timeline.next() is some((id, happening)) and earlier < 90ms {
    // Things that are due at once come one by one, so look when the clock has moved on.
    now = cluster.timeline.now
    if now > earlier {
      for other, machine in cluster.machines {
        expect (machine.worker is none) == is_down(scenario, other, earlier)
        expect machine.worker is none or next_beat[other] >= now
        expect cluster.job_time(other) == (1000).ceil_div(speed_at(scenario, other, earlier))
      }
    }

    was_down = cluster.machines[id].worker is none
    if happening is :heartbeat | :job_ends(_) { expect not was_down }
    if happening is :heartbeat {
      expect now == next_beat[id]
      next_beat[id] += scenario.network.heartbeat()
    }

    cluster.apply(id, happening)
    if was_down { next_beat[id] = now }
    earlier = now
  }
}

// Who is cut off at `now`, for someone who reads the log that far.
fn said_to_be_cut_off(log: [LogEntry], now: Duration) -> Set<WorkerId> {
  var found = Set<WorkerId>()
  for entry in log.filter(entry => entry.at <= now) {
    if entry.news is :cut_off {
      expect not found.has(entry.worker)
      found.add(entry.worker)
    } else if entry.news is :reconnected {
      expect found.has(entry.worker)
      found.swap_remove(entry.worker)
    }
  }

  found
}

test "the log's cuts are those that messages really meet" (seed: u64, workers: FewWorkers) {
  cuts = random_scenario(seed, workers).network.cuts
  scenario = Scenario { network: Conditions { cuts } }
  done = run(timed_plan(workers, rounds: 200), scenario)

  var network = Network.new(scenario.network)
  for now in cuts.map(cut => cut.from) + cuts.filter_map(cut => cut.until) {
    if now >= done.time { continue }
    cut_off = said_to_be_cut_off(done.log, now)
    for from in 0..workers {
      var unreached = Set<WorkerId>()
      for to in 0..workers {
        if network.carry(now, from, to, :want_grid(0)).is_empty() { unreached.add(to) }
      }

      // One that's said to be cut off lacks somebody, and the rest can all reach each other.
      expect if cut_off.has(from) { unreached.size > 0 } else { cut_off.has_all(unreached) }
    }
  }
}

test "overlapping crashes are logged as one, and a speed outlives them" {
  crashes: List<Outage> = [
    Outage { workers: [0], from: 1ms, until: 3ms },
    Outage { workers: [0], from: 2ms, until: 5ms },
    Outage { workers: [0], from: 1h },
  ]

  speed_changes: List<SpeedChange> = [SpeedChange { worker: 0, speed: 20 }]
  done = run(timed_plan(1), Scenario { crashes, speed_changes })
  expect done.time == 5ms + 4ms
  expect done.log.map(entry => entry.at) == [0s, 1ms, 5ms]
  expect done.log.map(entry => entry.news) == [:changed_speed(20), :crashed, :restarted]
}

test "a job takes its spins times its sweeps over the speed, and a new speed waits for the next" {
  experiment = Experiment { ..small_experiment(copies: 2), side: 5, sweeps: 41 }
  speed_changes: List<SpeedChange> = [SpeedChange { worker: 0, speed: 25, at: 1us }]
  done = run(Plan { experiment, rounds: 1, workers: 1 }, Scenario { speed_changes })
  expect done.time == 103us + 41us
}
