import random
import ./holdings { expect_up_to_date }
import ./model { entries_of, plain_fit, plain_run }
import ./samples { small_experiment }

const timing = Timing { heartbeat: 2ms, grid_round_trip: 7ms }

// Workers whose jobs and messages wait in one list, so that a test chooses what happens next.
type Bench { workers: List<Worker>, pending: List<(WorkerId, Event)> }

fn Bench.new(plan: Plan) -> Bench {
  Bench {
    workers: List.filled_by(plan.workers, id => Worker.new(id, plan, timing)),
    pending: List.filled_by(plan.workers, id => (id, Event.heartbeat(1))),
  }
}

fn Bench.step(edit self, index: Size) {
  (id, event) = @pending.remove(index)
  for action in @workers[id].handle(event) {
    match action {
      :send(to, opening, message) => @pending.push((to, :received(id, opening, message)))
      :begin(job) => @pending.push((id, :finished(job)))
      :log(_) | :ended(_) => {}
    }
  }

  expect_up_to_date(@workers[id].current.holdings)
}

// Runs until nothing is left but the events that `is_held` picks.
fn Bench.run(edit self, is_held: fn(WorkerId, Event) -> Bool) {
  while @pending.find_where(((id, event)) => not is_held(id, event)) is some(index) { @step(index) }
}

test "workers record the textbook run, in whatever order things happen" (
  seed: u64,
  order: List<u8>,
) {
  experiment = small_experiment(seed, 5)
  var bench = Bench.new(Plan { experiment, rounds: 6, workers: each(1, 3) })
  for pick in order {
    if not bench.pending.is_empty() { bench.step(Int(pick) % bench.pending.size) }
  }

  bench.run((_, _) => false)
  for worker in bench.workers {
    expect entries_of(worker.ledger()) == plain_run(experiment, 6)
  }
}

test "a copy sweeps on after its swap, but half an exchange completes no round" {
  var bench = Bench.new(Plan { experiment: small_experiment(copies: 2), rounds: 3, workers: 2 })
  bench.run((id, event) => id == 1 and event is :received(_, _, :offer(_)))

  expect bench.workers[0].replica(0).round == 1 and bench.workers[0].replica(0).has_swept()
  expect bench.workers[1].replica(1).round == 0
  expect bench.workers.all(worker => worker.ledger().rounds.is_empty())
}

test "the keeper is ready for the next round before it hears from itself" {
  var bench = Bench.new(Plan { experiment: small_experiment(copies: 2), rounds: 3, workers: 2 })
  bench.run((id, event) => id == 0 and event is :received(_, _, :rounds(_)))
  expect bench.workers.all(worker => worker.is_done())
}

// Gives every worker some heartbeats, and after each, runs until there's nothing left to do.
fn Bench.beat(edit self, times: Int) {
  for _ in 0..times {
    for id in 0..@workers.size { @pending.push((id, :heartbeat(1))) }
    @run((_, _) => false)
  }
}

test "an exchange is finished whichever message it loses" {
  experiment = small_experiment(copies: 3)
  var bench = Bench.new(Plan { experiment, rounds: 3, workers: 3 })
  for _ in 0..each(0..50) {
    if not bench.pending.is_empty() { bench.step(0) }
  }

  if bench.pending.find_where(((_, event)) => event is :received(_, _, _)) is some(lost) {
    bench.pending.remove(lost)
  }

  bench.beat(4)
  for worker in bench.workers {
    expect entries_of(worker.ledger()) == plain_run(experiment, 3)
  }
}

test "an exchange is settled once, whichever message comes again and however late" {
  experiment = small_experiment(copies: 3)
  var bench = Bench.new(Plan { experiment, rounds: 3, workers: 3 })
  for _ in 0..each(0..40) { bench.step(0) }

  repeated = bench.pending.filter(((_, event)) => event is :received(_, _, _))
  for _ in 0..each(1, 5, 20) {
    if not bench.pending.is_empty() { bench.step(0) }
  }

  bench.pending = repeated + bench.pending
  bench.run((_, _) => false)
  for worker in bench.workers {
    expect entries_of(worker.ledger()) == plain_run(experiment, 3)
  }
}

test "a grid from two rounds ahead waits, so that the worker can still finish alone" {
  experiment = small_experiment(copies: 2)
  var ahead = Bench.new(Plan { experiment, rounds: 2, workers: 1 })
  ahead.beat(1)

  var fresh = Bench.new(Plan { experiment, rounds: 2, workers: 1 })
  fresh.pending.push(
    (
      0,
      :received(0, ahead.workers[0].current.opening, :grid(Frozen.of(ahead.workers[0].replica(1)))),
    )
  )
  fresh.beat(2)
  expect entries_of(fresh.workers[0].ledger()) == plain_run(experiment, 2)
}

test "every worker takes up just the copies that the keeper gave it" {
  var bench = Bench.new(Plan { experiment: small_experiment(copies: 6), rounds: 1, workers: 3 })
  bench.pending.clear()
  for _ in 0..2 {
    for id, job_time in [6, 2, 3] { bench.pending.push((id, :heartbeat(job_time))) }
    bench.run((_, _) => false)
  }

  expect bench.workers.all(worker => worker.placement().hosts == [1, 1, 2, 0, 1, 2])
  expect bench.workers.map(worker => worker.current.holdings.hosted) == [[3], [0, 1, 4], [2, 5]]
}

test "each copy is backed up on the next worker every 32 rounds" {
  var bench = Bench.new(Plan { experiment: small_experiment(copies: 3), rounds: 70, workers: 3 })
  bench.run((_, event) => event is :received(_, _, :grid(_)))

  backups = bench.pending.map(((to, event)) => {
    :received(_, _, :grid(replica)) = event else panic("only grids were held")
    (Int(replica.round), Int(replica.id), Int(to))
  })

  expect backups.sorted()
    == [(32, 0, 1), (32, 1, 2), (32, 2, 0), (64, 0, 1), (64, 1, 2), (64, 2, 0)]
}

test "no grid that reaches a worker is wasted, whatever it overtook on the way" (seed: u64) {
  var rng = random.new(seed)
  var bench = Bench.new(Plan { experiment: small_experiment(seed), rounds: 70, workers: 3 })
  job_times = [rng.between(1, 9), rng.between(1, 9), rng.between(1, 9)]
  var delivered = List<(WorkerId, Frozen<Replica>)>()
  while not bench.workers.all(worker => worker.is_done()) {
    for id, job_time in job_times { bench.pending.push((id, :heartbeat(job_time))) }
    while not bench.pending.is_empty() {
      index = rng.below(bench.pending.size)
      if bench.pending[index] is (to, :received(_, _, :grid(grid))) { delivered.push((to, grid)) }
      bench.step(index)

      // Once it has recorded the rounds before a grid, it has that grid or a later one.
      for (to, grid) in delivered {
        worker = bench.workers[to]
        if grid.round <= worker.ledger().open_round() {
          expect worker.current.holdings.grid_rounds[grid.id] >= grid.round
        }
      }
    }
  }

  expect delivered.size >= 4 and bench.workers.all(worker => worker.current.early_grids.is_empty())
}

test "a worker records every round that it's told of, in any order and however often" (seed: u64) {
  plan = Plan { experiment: small_experiment(), rounds: 8, workers: 2 }
  var bench = Bench.new(plan)
  bench.run((_, _) => false)
  rounds = bench.workers[0].ledger().rounds

  var rng = random.new(seed), listener = Worker.new(1, plan, timing), told = Set<Int>()
  while told.size < rounds.size {
    first = rng.below(rounds.size)
    news = rounds[first..].first_items(rng.between(1, 3))
    for round in news { told.add(round.number) }
    _ = listener.handle(:received(0, bench.workers[0].current.opening, :rounds(copy news)))

    first_gap = rounds.find_where(round => not told.has(round.number)) else rounds.size
    expect listener.ledger().rounds == rounds[..first_gap]
  }

  expect listener.current.early_rounds.is_empty()
}

test "a host that's behind asks for the grid at each heartbeat, until one comes" {
  plan = Plan { experiment: small_experiment(copies: 2), rounds: 5, workers: 2 }
  var bench = Bench.new(plan)
  bench.beat(2)
  bench.workers[0].current.holdings.store(bench.workers[1].replica(1))
  bench.workers[1].current.holdings.store(Replica.new(plan.experiment, 1))

  // Its first requests are lost. Its job never ends, so it can't catch up by replaying.
  for _ in 0..2 {
    for id in 0..2 { bench.pending.push((id, :heartbeat(1))) }
    bench.run((_, event) => event is :finished(_) | :received(_, _, :want_grid(_)))
    bench.pending.clear()
  }

  expect bench.workers[1].replica(1).round == 0
  bench.beat(1)
  expect bench.workers[1].replica(1).round == 5
}

test "a grid is sent again once it must have been lost, and no sooner" {
  plan = Plan { experiment: small_experiment(copies: 2), rounds: 5, workers: 2 }
  var owner = Worker.new(0, plan, timing), sent_at = List<Int>()
  for beat in 0..12 {
    _ = owner.handle(:heartbeat(1))
    actions = owner.handle(:received(1, copy owner.current.opening, :want_grid(0)))
    if actions.any(action => action is :send(1, _, :grid(_))) { sent_at.push(beat) }
  }

  // Four heartbeats may pass in just over 6 ms, and five take more than the round trip.
  expect sent_at == [0, 5, 10]
}

test "the copy that's furthest behind is swept first" {
  var bench = Bench.new(Plan { experiment: small_experiment(copies: 4), rounds: 3, workers: 1 })
  var swept = List<Size>()
  while not bench.pending.is_empty() {
    if bench.pending[0].1 is :finished(job) { swept.push(job.round) }
    bench.step(0)
  }

  expect swept == [0, 0, 0, 0, 1, 1, 1, 1, 2, 2, 2, 2]
}

test "offers are forgotten once their round is complete" {
  var bench = Bench.new(Plan { experiment: small_experiment(), rounds: 10, workers: 2 })
  bench.beat(1)
  expect bench.workers.all(worker => worker.is_done() and worker.current.offers.is_empty())
}

test "no message of one stage is lost to another, or taken for one of another's" (seed: u64) {
  fit = Fit { goal: 100, trial_rounds: 3, max_copies: 7 }
  plan = Plan { experiment: small_experiment(seed, 3), rounds: 4, workers: 3, fit }

  // Things happen in any order, and there's no second heartbeat to repeat anything.
  var rng = random.new(seed), bench = Bench.new(plan), delivered = List<(WorkerId, Event)>()
  while not bench.pending.is_empty() {
    index = rng.below(bench.pending.size)
    if bench.pending[index].1 is :received(_, _, _) { delivered.push(bench.pending[index]) }
    bench.step(index)

    // Any message may come again, even several stages later.
    if rng.chance(0.1) and rng.choice(delivered) is some(again) { bench.pending.push(again) }
  }

  expected = plain_run(plan.experiment.on(plain_fit(plan.experiment, fit).fitted.ladder), 4)
  for worker in bench.workers {
    expect worker.is_done() and entries_of(worker.ledger()) == expected
  }
}
