// Experiments that are small enough for any test.
import ./experiment { Experiment, Start }

pub type FewCopies = Int where 2 <= it <= 6

pub fn small_experiment(
  seed: u64 = 1,
  copies: FewCopies = 4,
  start: Start = :random,
) -> Experiment {
  Experiment { seed, start, side: 3, sweeps: 1, copies, spacing: :geometric(2, 8) }
}
