// How simulated workers go through the trials of a fit, and on to its real run.
import ./cluster { FewWorkers, Run, Scenario, fitted_plan, random_scenario, run, sorted_placements }
import ./experiment { Start }
import ./fit { Fit }
import ./incidents { Outage, SpeedChange }
import ./model { entries_of, plain_fit, plain_run }
import ./network { Conditions }
import ./samples { FewCopies, SmallFit, small_experiment }
import ./worker { Plan, Trial }

fn trials(done: Run) -> List<Trial> {
  done.log.filter_map(entry => if entry.news is :ended(trial) { trial } else { none })
}

fn trial_ends(done: Run) -> List<Duration> {
  done.log.filter(entry => entry.news is :ended(_)).map(entry => entry.at)
}

test "whatever goes wrong, a survivor finishes the textbook's fit and its run" (
  seed: u64,
  start: Start,
  copies: FewCopies,
  workers: FewWorkers,
  small: SmallFit,
) {
  experiment = small_experiment(seed, copies, start)
  fit = small.fit()
  done = run(Plan { experiment, rounds: 40, workers, fit }, random_scenario(seed, workers))

  expected = plain_fit(experiment, fit)
  expect done.stage.task == :real_run(expected.fitted)
  expect entries_of(done.ledger) == plain_run(experiment.on(expected.fitted.ladder), 40)
  expect trials(done) == List.filled_by(expected.fitted.trials, at => {
    Trial { number: at + 1, copies: expected.copies_by_trial[at], rounds: fit.trial_rounds }
  })
}

test "the trials and the real run follow each other on one clock, and each does its own jobs" {
  done = run(fitted_plan(1), Scenario {})
  expect trial_ends(done) == [4ms, 10ms, 20ms] and done.time == 40ms and done.jobs == [400]
}

test "a new stage doesn't wait for a heartbeat, and wastes no job" {
  done = run(fitted_plan(5), Scenario { network: Conditions { latency: 10us } })
  expect done.jobs == [100, 100, 80, 60, 60]

  // A round takes a job and at most three messages, and none of the 100 stalls.
  expect done.time <= 100 * (100us + 3 * 20us)
}

test "each stage opens with its copies placed by speed, and none on a worker that's down" {
  scenario = Scenario {
    speed_changes: [SpeedChange { worker: 2, speed: 40 }],
    crashes: [Outage { workers: [0], from: 0s }],
  }

  done = run(fitted_plan(3), scenario)
  expect sorted_placements(done) == [[2, 2], [2, 2, 2], [1, 2, 2, 2, 2], [1, 2, 2, 2, 2]]
}

test "a trial that ends before the speeds are known is followed by a fair placement too" {
  plan = Plan { ..fitted_plan(3), fit: Fit { goal: 100, trial_rounds: 2, max_copies: 3 } }
  done = run(plan, Scenario { crashes: [Outage { workers: [2], from: 0s }] })
  expect trial_ends(done)[0] < 2ms
  expect sorted_placements(done) == [[0, 0, 1], [0, 0, 1]]
}

test "a restarted worker learns the fitted ladder, and can then finish alone" {
  crashes: List<Outage> = [
    Outage { workers: [0], from: 1ms, until: 40ms },
    Outage { workers: [1], from: 43ms },
  ]

  plan = Plan { ..fitted_plan(2), rounds: 200 }
  done = run(plan, Scenario { crashes })

  // At worst it does all of the real run. The trials would be 200 more.
  expect trial_ends(done)[2] < 40ms and done.jobs[0] <= 1000 + 20
  expect done.ledger.rounds == run(plan, Scenario {}).ledger.rounds
}

test "if all crash, the fit starts from its first trial, and each is still told of once" {
  from = each(1ms, 5ms, 15ms, 39ms)
  done = run(fitted_plan(1), Scenario { crashes: [Outage { workers: [0], from, until: 1s }] })
  expect done.time == 1s + 40ms
  expect trial_ends(done) == [4ms, 10ms, 20ms].map(at => if at < from { at } else { 1s + at })
}

test "a crash at any moment between stages leaves the fit and the record as they would have been" {
  fit = Fit { goal: 100, trial_rounds: 2, max_copies: 5 }
  plan = Plan { experiment: small_experiment(copies: 3), rounds: 2, workers: 3, fit }
  from = each(0..40) * 75us
  until = if each(false, true) { from + 50us } else { 1h }
  done = run(plan, Scenario { crashes: [Outage { workers: [each(0..3)], from, until }] })

  expected = plain_fit(plan.experiment, fit).fitted
  expect expected.trials > 1 and done.stage.task == :real_run(expected)
  expect entries_of(done.ledger) == plain_run(plan.experiment.on(expected.ladder), 2)
}
