// Experiments that are small enough for any test.
import ./experiment { Experiment }

pub type FewCopies = Int where 2 <= it <= 6

pub fn small_experiment(seed: u64 = 1, copies: FewCopies = 4) -> Experiment {
  Experiment { seed, side: 3, sweeps: 1, copies, coldest: 2, hottest: 8 }
}
