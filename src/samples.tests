// Experiments that are small enough for any test.
import ./cluster { Scenario }
import ./experiment { Experiment, Start }
import ./fit { Fit, Goal }
import ./ledger { Ledger }
import ./worker { Plan }

pub type FewCopies = Int where 2 <= it <= 6

pub fn small_experiment(
  seed: u64 = 1,
  copies: FewCopies = 4,
  start: Start = :random,
) -> Experiment {
  Experiment { seed, start, side: 3, sweeps: 1, copies, spacing: :geometric(2, 8) }
}

// What one worker records, with no faults.
pub fn recorded(experiment: Experiment, rounds: Int) -> Ledger {
  cluster.run(Plan { experiment, rounds, workers: 1 }, Scenario {}).ledger
}

type FewTrialRounds = Int where 2 <= it <= 24
type LittleRoom = Int where 2 <= it <= 10

pub data SmallFit { goal: Goal, trial_rounds: FewTrialRounds, max_copies: LittleRoom }

pub fn SmallFit.fit(self) -> Fit {
  Fit { goal: @goal, trial_rounds: @trial_rounds, max_copies: @max_copies }
}

pub fn SmallFit.options(self) -> Text {
  "--fit {@goal} --trial-rounds {@trial_rounds} --max-copies {@max_copies}"
}
