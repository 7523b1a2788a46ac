// A command's work comes in stages: the trials of its fit, if it has one, and then the real run.
// Each is an ordinary run from round 0.
import ./experiment { Experiment }
import ./fit { Fit, first_ladder }
import ./ladder { Ladder }
import ./ledger { Ledger }
import ./measurements { SwapRate }

// What a fit has come to. It fell short if its last trial had weak neighbors.
pub data Fitted { ladder: Ladder, trials: Size, fell_short: Bool }

pub type Task = trial(Fit, Ladder) | real_run(Fitted?)

pub type Stage {
  pub readonly given: Experiment,  // by the command
  pub readonly fit: Fit?,
  pub readonly number: Size,  // how many trials came before it
  pub readonly task: Task,
}

pub fn Stage.first(given: Experiment, fit: Fit?) -> Stage {
  Stage { given, fit, number: 0, task: first_task(given, fit) }
}

pub fn Stage.is_trial(self) -> Bool { @task is :trial(_, _) }

pub fn Stage.fitted(self) -> Fitted? {
  if @task is :real_run(fitted) { fitted } else { none }
}

pub fn Stage.experiment(self) -> Experiment {
  match @task {
    :trial(_, ladder) => @given.on(ladder)
    :real_run(some(fitted)) => @given.on(fitted.ladder)
    :real_run(none) => @given
  }
}

// The stage that follows a trial, given that trial's record.
pub fn Stage.next(self, record: Ledger) -> Stage {
  require record.experiment == @experiment()
  require @task is :trial(wanted, _) and record.rounds.size == wanted.trial_rounds

  :trial(fit, ladder) = @task else panic("it's a trial")
  rates = List.filled_by(record.experiment.copies - 1, rung => {
    measurements.swaps_up(record, fit.trial_rounds / 10, rung)
  })

  trials = @number + 1
  Stage { ..self, number: trials, task: task_after(fit, ladder, trials, rates) }
}

fn first_task(given: Experiment, fit: Fit?) -> Task {
  if fit is some(wanted) { :trial(wanted, first_ladder(given)) } else { :real_run(none) }
}

// Trials go on until one adds nothing.
fn task_after(fit: Fit, tried: Ladder, trials: Size, rates: [SwapRate]) -> Task {
  ladder = fit.refined(tried, rates)
  if ladder.temperatures.size > tried.temperatures.size { return :trial(fit, ladder) }

  fell_short = rates.any(rate => rate.is_below(fit.goal))
  :real_run(Fitted { ladder, trials, fell_short })
}
