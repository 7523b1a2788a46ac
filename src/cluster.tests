import random
import ./experiment { Experiment, Start }
import ./fit { Fit }
import ./incidents { Outage }
import ./model { entries_of, plain_fit, plain_run }
import ./placement { Slots }
import ./samples { FewCopies, SmallFit, small_experiment }

pub type FewWorkers = Int where 1 <= it <= 5

// A job takes 100 microseconds, as does the quickest message.
pub fn timed_plan(workers: Int, rounds: Int = 20) -> Plan {
  Plan { experiment: Experiment { ..small_experiment(), side: 10, sweeps: 10 }, rounds, workers }
}

test "one worker does the jobs one after another, with no network" {
  done = run(timed_plan(1), Scenario {})
  expect done.time == 8ms and done.jobs == [80] and done.traffic.sent == 0
}

test "four workers on a perfect network take a quarter of the time" {
  done = run(timed_plan(4), Scenario { network: Conditions { latency: 0s } })
  expect done.time == 2ms and done.jobs == [20, 20, 20, 20]
}

pub fn placements(done: Run) -> List<List<WorkerId>> {
  done.log.filter_map(entry => if entry.news is :placed(placement) {
    placement.hosts
  } else {
    none
  })
}

// For a test that cares how many copies each worker has, and not which.
pub fn sorted_placements(done: Run) -> List<List<WorkerId>> {
  placements(done).map(hosts => hosts.sorted())
}

test "a fast worker gets more copies, and gives them back when it slows down" {
  plan = timed_plan(2, rounds: 400)
  speed_changes: List<SpeedChange> = [
    SpeedChange { worker: 1, speed: 30 },
    SpeedChange { worker: 1, speed: 10, at: 30ms },
  ]

  done = run(plan, Scenario { speed_changes })
  expect placements(done) == [[1, 1, 0, 1], [0, 1, 0, 1]]
  expect entries_of(done.ledger) == plain_run(plan.experiment, 400)
}

test "a very slow worker doesn't hold the others back" {
  plan = timed_plan(4, rounds: 200)
  done = run(plan, Scenario { speed_changes: [SpeedChange { worker: 3, speed: 1 }] })

  // Waiting for its jobs would take 200 ms.
  expect done.time < 100ms and done.jobs[3] <= 3
}

// How often a worker came to host a copy whose grid was elsewhere.
fn moves(done: Run, workers: Int) -> Int {
  var hosts = Placement.first(done.ledger.experiment.copies, workers).hosts, count = 0
  for entry in done.log {
    if entry.news is :restarted { count += hosts.count(host => host == entry.worker) }
    :placed(placement) = entry.news else continue
    for id, host in placement.hosts { count += Int(host != hosts[id]) }
    hosts = placement.hosts
  }

  count
}

test "if no message is lost, a move costs at most two grids, however long they take" (seed: u64) {
  set_time_limit(120s)

  // A grid takes up to four heartbeats to arrive. The run is too short for backups.
  var rng = random.new(seed)
  experiment = Experiment { ..small_experiment(seed, 3, :ordered), side: rng.between(300, 800) }
  job_time = experiment.spins() / 10
  workers = rng.between(2, 4)
  latency = rng.below(300) * 1us
  var scenario = Scenario { network: Conditions { seed, latency, duplicates: rng.below(101) } }
  for _ in 0..rng.between(1, 3) {
    worker = rng.below(workers)
    at = rng.between(job_time, 3 * job_time) * 1us
    if rng.chance(0.3) {
      until = at + rng.between(1, job_time) * 1us
      scenario.crashes.push(Outage { workers: [worker], from: at, until })
    } else {
      scenario.speed_changes.push(SpeedChange { worker, speed: [1, 30, 100][rng.below(3)], at })
    }
  }

  done = run(Plan { experiment, rounds: 4, workers }, scenario)
  expect done.traffic.grids <= 2 * moves(done, workers)
}

test "swaps move no grids" {
  done = run(Plan { experiment: small_experiment(), rounds: 31, workers: 4 }, Scenario {})
  expect done.traffic.grids == 0
  expect entries_of(done.ledger).any(entries => entries[0].next_rung == 1)
}

// Enough trouble to overlap, on a run that's long enough to need backups.
pub fn random_scenario(seed: u64, workers: Int) -> Scenario {
  var rng = random.new(seed)
  var scenario = Scenario {
    network: Conditions {
      seed,
      latency: rng.below(600) * 1us,
      loss: [0, 0, 5, 30, 70][rng.below(5)],
      duplicates: rng.below(30),
    },
  }

  everyone = List.filled_by(workers, id => WorkerId(id))
  for _ in 0..rng.below(8) {
    from = rng.below(60_000) * 1us
    until = from + rng.between(1, [100, 30_000][rng.below(2)]) * 1us
    outage = Outage { workers: rng.sample(everyone, rng.between(1, workers)), from, until }
    match rng.below(4) {
      0 => scenario.crashes.push(outage)
      1 => scenario.network.cuts.push(outage)
      2 => scenario.network.cuts.push(Outage { ..outage, until: none })
      else => {
        speed = rng.between(1, 9)
        scenario.speed_changes.push(SpeedChange { worker: rng.below(workers), speed, at: from })
      }
    }
  }

  // All but one may crash for good.
  for id in rng.sample(everyone, rng.below(workers)) {
    scenario.crashes.push(Outage { workers: [id], from: rng.below(60_000) * 1us })
  }

  scenario
}

// Its trials have 2, 3 and 5 copies, and the real run has 5. So it needs 400 jobs.
pub fn fitted_plan(workers: Int) -> Plan {
  plan = timed_plan(workers, rounds: 40)
  fit = Fit { goal: 100, trial_rounds: 20, max_copies: 5 }
  Plan { ..plan, experiment: Experiment { ..plan.experiment, copies: 2 }, fit }
}

test "workers go beyond their slots only while too few are up, and leftover grids take none" {
  plan = Plan { ..timed_plan(4, rounds: 300), slots: 1 }
  scenario = Scenario {
    speed_changes: [SpeedChange { worker: 3, speed: 1000 }],
    crashes: [Outage { workers: [0, 1], from: 15ms, until: 40ms }],
  }

  done = run(plan, scenario)
  expect sorted_placements(done) == [[2, 2, 3, 3], [0, 1, 2, 3]]
  expect entries_of(done.ledger) == plain_run(plan.experiment, 300)
}

test "each stage opens within the slots, until the fit outgrows them" {
  plan = Plan { ..fitted_plan(2), slots: 2 }
  done = run(plan, Scenario { speed_changes: [SpeedChange { worker: 1, speed: 40 }] })
  expect sorted_placements(done) == [[1, 1], [0, 1, 1], [0, 0, 1, 1, 1], [0, 0, 1, 1, 1]]
}

test "waiting for a slow worker that slots keep in use takes few messages besides heartbeats" {
  experiment = Experiment { ..small_experiment(), side: 16, sweeps: 20, copies: 400 }
  plan = Plan { experiment, rounds: 2, workers: 4, slots: 100 }
  done = run(plan, Scenario { speed_changes: [SpeedChange { worker: 3, speed: 1 }] })
  expect done.jobs == [200, 200, 200, 200] and done.time < 1030ms
  expect done.traffic.sent < 12 * (1030 / 2) + 25 * 800
}

test "workers that wait quietly aren't taken for down when heartbeats are lost" {
  experiment = Experiment { ..small_experiment(), side: 16, sweeps: 20, copies: 400 }
  scenario = Scenario {
    network: Conditions { seed: each(1, 2, 3), loss: each(30, 50) },
    speed_changes: [SpeedChange { worker: 3, speed: 1 }],
  }

  // The sweeps take 512 ms.
  done = run(Plan { experiment, rounds: 1, workers: 4, slots: 100 }, scenario)
  expect placements(done) == [] and done.time < 560ms
}

type ManyCopies = Int where 2 <= it <= 300

test "however long a round lasts, each copy says little in it if nothing is lost" (
  seed: u64,
  copies: ManyCopies,
  workers: FewWorkers,
  has_slots: Bool,
) {
  // A job takes up to a heartbeat.
  var rng = random.new(seed)
  var scenario = Scenario {}
  for worker in 0..workers {
    scenario.speed_changes.push(SpeedChange { worker, speed: [1, 2, 10, 1000][rng.below(4)] })
  }

  experiment = Experiment { ..small_experiment(seed), side: 10, sweeps: 20, copies }
  slots: Slots? = if has_slots { copies.ceil_div(workers) } else { none }
  done = run(Plan { experiment, rounds: 2, workers, slots }, scenario)

  // That leaves room for an offer and an outcome, each said a dozen times.
  heartbeats = (done.time / scenario.network.heartbeat() + 1) * workers * (workers - 1)
  expect done.traffic.sent - heartbeats <= 2 * copies * 24
}

type FewSlots = Int where 1 <= it <= 3

test "whatever goes wrong, slots change no fit or record, and a survivor finishes" (
  seed: u64,
  copies: FewCopies,
  workers: FewWorkers,
  small: SmallFit?,
  slots: FewSlots,
) {
  fit = small.map(wanted => wanted.fit())
  plan = Plan { experiment: small_experiment(seed, copies), rounds: 40, workers, fit }
  done = run(Plan { ..plan, slots }, random_scenario(seed, workers))

  unlimited = run(plan, Scenario {})
  expect done.stage == unlimited.stage and done.ledger.rounds == unlimited.ledger.rounds
}

test "while enough workers stay up and in touch, none is given more than its slots" (
  seed: u64,
  workers: FewWorkers,
  slots: FewSlots,
) {
  // Any that crash are spares, and the rest have just enough room.
  copies = max(workers * slots, 2)
  needed = copies.ceil_div(slots)
  troubles = random_scenario(seed, needed + 2)
  crashes =
    troubles.crashes.map(crash => { Outage { ..crash, workers: crash.workers.map(id => id % 2) } })

  experiment = Experiment { ..small_experiment(seed), copies }
  plan = Plan { experiment, rounds: 150, workers: needed + 2, slots }
  done = run(plan, Scenario { speed_changes: troubles.speed_changes, crashes })
  for hosts in placements(done) {
    for id in 0..plan.workers { expect hosts.count(host => host == id) <= slots }
  }
}

test "the log has every placement that any worker goes by, but for the first deal" (
  seed: u64,
  copies: FewCopies,
  workers: FewWorkers,
  small: SmallFit?,
) {
  fit = small.map(wanted => wanted.fit())
  plan = Plan { experiment: small_experiment(seed, copies), rounds: 40, workers, fit }
  var cluster = Cluster.new(plan, random_scenario(seed, workers))
  while cluster.timeline.next() is some((id, happening)) and cluster.timeline.now < 90ms {
    cluster.apply(id, happening)
    worker = cluster.machines[id].worker else continue
    is_first_deal = worker.stage().number == 0
      and worker.placement() == Placement.first(worker.ledger().experiment.copies, workers)

    expect is_first_deal or cluster.log.any(entry => entry.news == :placed(worker.placement()))
  }
}

// The tests above would pass if no fault ever happened. Those below look at the faults themselves.

test "a duplicated message reaches its worker twice" {
  var cluster = Cluster.new(timed_plan(2), Scenario { network: Conditions { duplicates: 100 } })
  var statuses = 0
  while cluster.timeline.next() is some((id, happening)) and cluster.timeline.now < 2ms {
    if id == 1 and happening is :arrival(0, _, :status(_)) { statuses += 1 }
    cluster.apply(id, happening)
  }

  expect statuses == 2
}

fn is_down(scenario: Scenario, id: WorkerId, now: Duration) -> Bool {
  scenario.crashes.any(crash => {
    crash.workers.has(id) and crash.from <= now < (crash.until else 1000h)
  })
}

fn speed_at(scenario: Scenario, id: WorkerId, now: Duration) -> Int {
  changes = scenario.speed_changes.filter(change => change.worker == id and change.at <= now)
  changes.sorted_by(change => change.at).last()?.speed else 10
}

type SomeWorkers = Int where 1 <= it <= 8

test "each machine is up, beats and works just as the scenario says" (
  seed: u64,
  workers: SomeWorkers,
) {
  scenario = random_scenario(seed, workers)
  var cluster = Cluster.new(timed_plan(workers), scenario)
  var next_beat = List.filled(workers, 0s), earlier = 0s
  while cluster.timeline.next() is some((id, happening)) and earlier < 90ms {
    // Things that are due at once come one by one, so look when the clock has moved on.
    now = cluster.timeline.now
    if now > earlier {
      for other, machine in cluster.machines {
        expect (machine.worker is none) == is_down(scenario, other, earlier)
        expect machine.worker is none or next_beat[other] >= now
        expect cluster.job_time(other) == (1000).ceil_div(speed_at(scenario, other, earlier))
      }
    }

    was_down = cluster.machines[id].worker is none
    if happening is :heartbeat | :job_ends(_) { expect not was_down }
    if happening is :heartbeat {
      expect now == next_beat[id]
      next_beat[id] += scenario.network.heartbeat()
    }

    cluster.apply(id, happening)
    if was_down { next_beat[id] = now }
    earlier = now
  }
}

// Who is cut off at `now`, for someone who reads the log that far.
fn said_to_be_cut_off(log: [LogEntry], now: Duration) -> Set<WorkerId> {
  var found = Set<WorkerId>()
  for entry in log.filter(entry => entry.at <= now) {
    if entry.news is :cut_off {
      expect not found.has(entry.worker)
      found.add(entry.worker)
    } else if entry.news is :reconnected {
      expect found.has(entry.worker)
      found.swap_remove(entry.worker)
    }
  }

  found
}

test "the log's cuts are those that messages really meet" (seed: u64, workers: FewWorkers) {
  cuts = random_scenario(seed, workers).network.cuts
  scenario = Scenario { network: Conditions { cuts } }
  done = run(timed_plan(workers, rounds: 200), scenario)

  var network = Network.new(scenario.network)
  for now in cuts.map(cut => cut.from) + cuts.filter_map(cut => cut.until) {
    if now >= done.time { continue }
    cut_off = said_to_be_cut_off(done.log, now)
    for from in 0..workers {
      var unreached = Set<WorkerId>()
      for to in 0..workers {
        if network.carry(now, from, to, :want_grid(0)).is_empty() { unreached.add(to) }
      }

      // One that's said to be cut off lacks somebody, and the rest can all reach each other.
      expect if cut_off.has(from) { unreached.size > 0 } else { cut_off.has_all(unreached) }
    }
  }
}

test "overlapping crashes are logged as one, and a speed outlives them" {
  crashes: List<Outage> = [
    Outage { workers: [0], from: 1ms, until: 3ms },
    Outage { workers: [0], from: 2ms, until: 5ms },
    Outage { workers: [0], from: 1h },
  ]

  speed_changes: List<SpeedChange> = [SpeedChange { worker: 0, speed: 20 }]
  done = run(timed_plan(1), Scenario { crashes, speed_changes })
  expect done.time == 5ms + 4ms
  expect done.log.map(entry => entry.at) == [0s, 1ms, 5ms]
  expect done.log.map(entry => entry.news) == [:changed_speed(20), :crashed, :restarted]
}

test "a job takes its spins times its sweeps over the speed, and a new speed waits for the next" {
  experiment = Experiment { ..small_experiment(copies: 2), side: 5, sweeps: 41 }
  speed_changes: List<SpeedChange> = [SpeedChange { worker: 0, speed: 25, at: 1us }]
  done = run(Plan { experiment, rounds: 1, workers: 1 }, Scenario { speed_changes })
  expect done.time == 103us + 41us
}

test "among many workers, those that are really up get copies by their real speeds" {
  // Workers 2, 5, 8 and 11 crash. The speeds of the others add up to 36, so each has its share.
  speeds = [1, 8, 50, 2, 5, 50, 4, 1, 50, 10, 5, 50]
  scenario = Scenario {
    speed_changes: List.filled_by(12, worker => SpeedChange { worker, speed: speeds[worker] }),
    crashes: [Outage { workers: [2, 5, 8, 11], from: 1ms }],
  }

  experiment = Experiment { ..small_experiment(), side: 10, sweeps: 2, copies: 36 }
  done = run(Plan { experiment, rounds: 30, workers: 12 }, scenario)
  hosts = placements(done).last() else panic("the copies were placed")
  expect List.filled_by(12, id => hosts.count(host => host == id))
    == [1, 8, 0, 2, 5, 0, 4, 1, 0, 10, 5, 0]
}
