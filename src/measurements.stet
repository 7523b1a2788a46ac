// What the ledger says about each temperature.
import ./experiment { Experiment, Rung }
import ./ledger { Ledger, Round }
import ./swap

const fewest_rounds_to_check = 20
const rare_percent = 10

// Between a rung and the one above.
pub data SwapRate { offered: Int, made: Int }

// A rung that has made no offers, such as the hottest, is below nothing.
pub fn SwapRate.is_below(self, percent: Int) -> Bool {
  i128(@made) * 100 < i128(@offered) * percent
}

pub fn SwapRate.is_lower_than(self, other: SwapRate) -> Bool {
  i128(@made) * other.offered < i128(other.made) * @offered
}

// The four quantities of the magnet are per spin.
pub data Measurement {
  temperature: F64,
  energy: F64,
  magnetization: F64,  // ignoring its sign
  heat_capacity: F64,
  susceptibility: F64,
  swaps_up: SwapRate,
}

// Averages over the rounds after the first `warmup`.
pub fn measure(ledger: Ledger, warmup: Int, rung: Rung) -> Measurement {
  require 0 <= warmup < ledger.rounds.size

  experiment = ledger.experiment
  rounds = ledger.rounds[warmup..]
  energies = rounds.map(round => F64(round.entries[rung].reading.energy))
  temperature = experiment.temperature(rung)
  spins = F64(experiment.spins())

  Measurement {
    temperature,
    energy: mean(energies) / spins,
    magnetization: mean(magnetizations(rounds, rung)) / spins,
    heat_capacity: variance(energies) / (spins * temperature * temperature),
    susceptibility: susceptibility(experiment, rounds, rung),
    swaps_up: swaps_up(ledger, warmup, rung),
  }
}

pub fn swaps_up(ledger: Ledger, warmup: Int, rung: Rung) -> SwapRate {
  rounds = ledger.rounds[warmup..]
  SwapRate {
    offered: rounds.count(round => swap.partner(ledger.experiment, round.number, rung) > rung),
    made: rounds.count(round => round.entries[rung].next_rung > rung),
  }
}

// The rungs that rarely swap up after `warmup`. None is named if there are too few rounds to tell.
pub fn rarely_swapping_rungs(ledger: Ledger, warmup: Int) -> List<Rung> {
  require 0 <= warmup < ledger.rounds.size

  spec is_long_enough = ledger.rounds.size - warmup >= 20
  claim result.is_sorted()
  claim every rung in 0..ledger.experiment.copies {
    spec rate = swaps_up(ledger, warmup, rung)
    result.has(rung) == (is_long_enough and 10 * rate.made < rate.offered)
  }

  if ledger.rounds.size - warmup < fewest_rounds_to_check { return [] }

  var rare = List<Rung>()
  for rung in 0..ledger.experiment.copies {
    if swaps_up(ledger, warmup, rung).is_below(rare_percent) { rare.push(rung) }
  }

  rare
}

// The rungs whose susceptibility differs too much between the first and the last half of the rounds
// after `warmup`. An odd round in the middle is in neither. It's none if there are too few to tell.
pub fn unsettled_rungs(ledger: Ledger, warmup: Int) -> List<Rung>? {
  require 0 <= warmup < ledger.rounds.size

  spec measured = ledger.rounds[warmup..]
  claim (result is none) == (measured.size < 20)
  claim if result is some(named) { named.is_sorted() }
  claim if result is some(named) {
    every rung in 0..ledger.experiment.copies {
      named.has(rung) == disagree(
        susceptibility(ledger.experiment, measured[..measured.size / 2], rung),
        susceptibility(ledger.experiment, measured[(measured.size + 1) / 2..], rung),
      )
    }
  }

  experiment = ledger.experiment
  rounds = ledger.rounds[warmup..]
  if rounds.size < fewest_rounds_to_check { return none }

  half = rounds.size / 2
  var unsettled = List<Rung>()
  for rung in 0..experiment.copies {
    first = susceptibility(experiment, rounds[..half], rung)
    last = susceptibility(experiment, rounds[rounds.size - half..], rung)
    if disagree(first, last) { unsettled.push(rung) }
  }

  unsettled
}

fn disagree(a: F64, b: F64) -> Bool { max(a, b) > 3.0 * min(a, b) + 0.1 }

fn susceptibility(experiment: Experiment, rounds: [Frozen<Round>], rung: Rung) -> F64 {
  variance(magnetizations(rounds, rung)) / (F64(experiment.spins()) * experiment.temperature(rung))
}

fn magnetizations(rounds: [Frozen<Round>], rung: Rung) -> List<F64> {
  rounds.map(round => F64(round.entries[rung].reading.magnetization.abs()))
}

fn mean(values: [F64]) -> F64 {
  var total = 0.0
  for value in values { total += value }
  total / F64(values.size)
}

fn variance(values: [F64]) -> F64 {
  middle = mean(values)
  mean(values.map(value => (value - middle).powi(2)))
}
