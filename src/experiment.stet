// Everything that the measurements depend on. Nothing here is about workers or the network.
import random
import ./grid { Side }
import ./ladder { CopyCount, Ladder, Temperature }

// The upper limit is far beyond any practical run, and keeps products within 64 bits.
pub type SweepCount = Int where 1 <= it <= 1_000_000

// A place on the ladder of temperatures. Rung 0 is the coldest.
pub type Rung = Size

// A copy of the model is numbered by the rung that it starts on.
pub type CopyId = Size

// How every grid begins. A large one that starts at random forms domains on a cold rung, and they
// can outlast the warm-up.
pub type Start = ordered | random

pub type Spacing =
  | geometric(coldest: Temperature, hottest: Temperature)  // rising by a constant factor
  | listed(Frozen<Ladder>)  // shared, since most messages hold the experiment

pub data Experiment {
  seed: u64,
  start: Start,
  side: Side,
  sweeps: SweepCount,  // in each round
  copies: CopyCount,   // and as many rungs
  spacing: Spacing,
}
  where match spacing {
    :geometric(coldest, hottest) => coldest < hottest
    :listed(ladder) => ladder.temperatures.size == copies
  }

pub fn Experiment.temperature(self, rung: Rung) -> F64 {
  match @spacing {
    :geometric(coldest, hottest) => {
      ratio = F64(hottest.units) / F64(coldest.units)
      F64(coldest.units) / 1000.0 * ratio.pow(F64(rung) / F64(@copies - 1))
    }
    :listed(ladder) => F64(ladder.temperatures[rung].units) / 1000.0
  }
}

// The same experiment on another ladder, with a copy for each temperature.
pub fn Experiment.on(self, ladder: Ladder) -> Experiment {
  Experiment { ..self, copies: ladder.temperatures.size, spacing: :listed(Frozen.of(ladder)) }
}

pub fn Experiment.spins(self) -> Int { @side * @side }

// How many spins one copy updates in one round.
pub fn Experiment.updates_per_round(self) -> Int { @spins() * @sweeps }

pub type Purpose = first_grid | sweeps | swap

// Every draw has a seed of its own, so work can be done anywhere, in any order and more than once.
pub fn Experiment.seed_for(self, purpose: Purpose, round: Size, rung: Rung) -> u64 {
  branch(branch(branch(@seed, Int(purpose)), round), rung)
}

fn branch(seed: u64, index: Int) -> u64 {
  var rng = random.stream(seed, index)
  rng.next()
}
