// A command's work comes in stages: the trials of its fit, if it has one, and then the real run.
// Each is an ordinary run from round 0.
import ./experiment { Experiment, Rung }
import ./fit { Fit, first_ladder }
import ./ladder { Ladder }
import ./ledger { Ledger }
import ./measurements { SwapRate }
import ./swap
import ./undisturbed

// What a fit has come to. It fell short if its last trial had weak neighbors.
pub data Fitted { ladder: Ladder, trials: Size, fell_short: Bool }

pub type Task = trial(Fit, Ladder) | real_run(Fitted?)

pub type Stage {
  pub readonly given: Experiment,  // by the command
  pub readonly fit: Fit?,
  pub readonly number: Size,  // how many trials came before it
  pub readonly task: Task,
}
  claim undisturbed_task(@given, @fit, @number) == @task
  // No later ladder loses a temperature of the first trial's, or grows beyond the limit.
  claim if undisturbed_task(@given, @fit, 0) is some(:trial(wanted, first)) {
    match @task {
      :trial(fit, ladder) => fit == wanted and is_grown_from(ladder, first, wanted)
      :real_run(fitted) => fitted is some(last) and is_grown_from(last.ladder, first, wanted)
    }
  } else {
    @task == :real_run(none)
  }

spec fn is_grown_from(ladder: Ladder, first: Ladder, fit: Fit) -> Bool {
  ladder.temperatures.size <= max(first.temperatures.size, fit.max_copies)
    and every temperature in first.temperatures { ladder.temperatures.has(temperature) }
}

pub fn Stage.first(given: Experiment, fit: Fit?) -> Stage {
  Stage { given, fit, number: 0, task: first_task(given, fit) }
}

pub fn Stage.is_trial(self) -> Bool { @task is :trial(_, _) }

pub fn Stage.fitted(self) -> Fitted? {
  if @task is :real_run(fitted) { fitted } else { none }
}

pub fn Stage.experiment(self) -> Experiment {
  match @task {
    :trial(_, ladder) => @given.on(ladder)
    :real_run(some(fitted)) => @given.on(fitted.ladder)
    :real_run(none) => @given
  }
}

// The stage that follows a trial, given that trial's ledger.
pub fn Stage.next(self, ledger: Ledger) -> Stage {
  require ledger.experiment == @experiment()
  require @task is :trial(wanted, _) and ledger.rounds.size == wanted.trial_rounds

  claim result.number == @number + 1 and result.given == @given and result.fit == @fit

  :trial(fit, ladder) = @task else panic("it's a trial")
  rates = List.filled_by(ledger.experiment.copies - 1, rung => {
    measurements.swaps_up(ledger, fit.trial_warmup(), rung)
  })

  prove rates == undisturbed_rates(ledger.experiment, ledger.rounds.size) by {
    prove every rung in 0..rates.size {
      rates[rung] == undisturbed_rate(ledger.experiment, ledger.rounds.size, rung)
    } by {
      counts_agree(ledger, fit.trial_warmup(), rung)
    }
  }

  trials = @number + 1
  Stage { ..self, number: trials, task: task_after(fit, ladder, trials, rates) }
}

fn first_task(given: Experiment, fit: Fit?) -> Task {
  if fit is some(wanted) { :trial(wanted, first_ladder(given)) } else { :real_run(none) }
}

// Trials go on until one adds nothing.
fn task_after(fit: Fit, tried: Ladder, trials: Size, rates: [SwapRate]) -> Task {
  ladder = fit.refined(tried, rates)
  if ladder.temperatures.size > tried.temperatures.size { return :trial(fit, ladder) }

  fell_short = rates.any(rate => rate.is_below(fit.goal))
  :real_run(Fitted { ladder, trials, fell_short })
}

// The stages as they go with no workers and no faults. There's none after the real run.
spec fn undisturbed_task(given: Experiment, fit: Fit?, number: Size) -> Task? {
  if number == 0 { return first_task(given, fit) }

  some(:trial(wanted, tried)) = undisturbed_task(given, fit, number - 1) else return none

  // A trial with more rounds than a ledger can hold never ends.
  rounds = try Size.of(wanted.trial_rounds)
  task_after(wanted, tried, number, undisturbed_rates(given.on(tried), rounds))
}

spec fn undisturbed_rates(experiment: Experiment, rounds: Size) -> [SwapRate] {
  claim result.size == experiment.copies - 1

  range_list(0, experiment.copies - 1).map(rung => undisturbed_rate(experiment, rounds, rung))
}

spec fn undisturbed_rate(experiment: Experiment, rounds: Size, rung: Rung) -> SwapRate {
  measured = range_list(rounds / 10, rounds)
  SwapRate {
    offered: measured.count(round => swap.partner(experiment, round, rung) > rung),
    made: measured.count(round => undisturbed.next_rung(experiment, round, rung) > rung),
  }
}

// Counting over a ledger's rounds is counting over the same rounds of the undisturbed run.
proof fn counts_agree(ledger: Ledger, first: Size, rung: Rung) {
  require first <= ledger.rounds.size and rung < ledger.experiment.copies
  decreases ledger.rounds.size - first

  spec experiment = ledger.experiment
  spec rounds = ledger.rounds[first..]
  spec numbers = range_list(first, ledger.rounds.size)
  claim rounds.count(round => swap.partner(experiment, round.number, rung) > rung)
    == numbers.count(round => swap.partner(experiment, round, rung) > rung)
  claim rounds.count(round => round.entries[rung].next_rung > rung)
    == numbers.count(round => undisturbed.next_rung(experiment, round, rung) > rung)

  if first < ledger.rounds.size {
    counts_agree(ledger, first + 1, rung)
    prove rounds == [ledger.rounds[first]] + ledger.rounds[first + 1..]
    prove numbers == [first] + range_list(first + 1, ledger.rounds.size)
  }
}

// However the workers got there, one command has one real run.
pub proof fn real_runs_agree(a: Stage, b: Stage) {
  require a.given == b.given and a.fit == b.fit and not a.is_trial() and not b.is_trial()

  claim a.task == b.task

  if a.number < b.number { nothing_follows(a, b.number) }
  if b.number < a.number { nothing_follows(b, a.number) }
}

proof fn nothing_follows(real: Stage, number: Size) {
  require not real.is_trial() and number > real.number

  claim undisturbed_task(real.given, real.fit, number) is none

  if number - 1 > real.number { nothing_follows(real, number - 1) }
}
