import ./experiment { Spacing, Start }
import ./model { plain_fit }
import ./samples { FewCopies, SmallFit, recorded, small_experiment }

// Does each trial as a run of its own.
fn last_stage(given: Experiment, fit: Fit) -> Stage {
  var stage = Stage.first(given, fit)
  while stage.is_trial() {
    stage = stage.next(recorded(stage.experiment(), fit.trial_rounds))
  }

  stage
}

test "with no fit, the real run comes first, on the given ladder" {
  stage = Stage.first(small_experiment(), none)
  expect not stage.is_trial() and stage.experiment() == small_experiment()
}

test "the trials come to the textbook's fit" (
  seed: u64,
  start: Start,
  copies: FewCopies,
  small: SmallFit,
) {
  // The second ladder is so close that it has repeats, and neighbors that are 0.001 apart.
  spacing = each(Spacing.geometric(1, 8), Spacing.geometric(2.3, 2.304))
  given = Experiment { ..small_experiment(seed, copies, start), spacing }

  stage = last_stage(given, small.fit())
  expected = plain_fit(given, small.fit()).fitted
  expect stage.task == :real_run(expected) and stage.number == expected.trials
  expect stage.experiment() == given.on(expected.ladder)
}
