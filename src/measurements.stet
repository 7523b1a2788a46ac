// What the ledger says about each temperature.
import ./experiment { Experiment, Rung }
import ./ledger { Ledger, Round }
import ./swap

const fewest_rounds_to_check = 20

// The four quantities of the magnet are per spin.
pub data Measurement {
  temperature: F64,
  energy: F64,
  magnetization: F64,  // ignoring its sign
  heat_capacity: F64,
  susceptibility: F64,
  swaps_offered: Int,  // between this rung and the one above
  swaps_made: Int,
}

// Averages over the rounds after the first `warmup`.
pub fn measure(ledger: Ledger, warmup: Int, rung: Rung) -> Measurement {
  require 0 <= warmup < ledger.rounds.size

  experiment = ledger.experiment
  rounds = ledger.rounds[warmup..]
  energies = rounds.map(round => F64(round.entries[rung].reading.energy))
  temperature = experiment.temperature(rung)
  spins = F64(experiment.spins())

  Measurement {
    temperature,
    energy: mean(energies) / spins,
    magnetization: mean(magnetizations(rounds, rung)) / spins,
    heat_capacity: variance(energies) / (spins * temperature * temperature),
    susceptibility: susceptibility(experiment, rounds, rung),
    swaps_offered: rounds.count(round => swap.partner(experiment, round.number, rung) > rung),
    swaps_made: rounds.count(round => round.entries[rung].next_rung > rung),
  }
}

// The rungs whose susceptibility differs too much between the first and the last half of the rounds
// after `warmup`. An odd round in the middle is in neither. It's none if there are too few to tell.
pub fn unsettled_rungs(ledger: Ledger, warmup: Int) -> List<Rung>? {
  require 0 <= warmup < ledger.rounds.size

  spec measured = ledger.rounds[warmup..]
  claim (result is none) == (measured.size < 20)
  claim if result is some(named) { named.is_sorted() }
  claim if result is some(named) {
    every rung in 0..ledger.experiment.copies {
      named.has(rung) == disagree(
        susceptibility(ledger.experiment, measured[..measured.size / 2], rung),
        susceptibility(ledger.experiment, measured[(measured.size + 1) / 2..], rung),
      )
    }
  }

  experiment = ledger.experiment
  rounds = ledger.rounds[warmup..]
  if rounds.size < fewest_rounds_to_check { return none }

  half = rounds.size / 2
  var unsettled = List<Rung>()
  for rung in 0..experiment.copies {
    first = susceptibility(experiment, rounds[..half], rung)
    last = susceptibility(experiment, rounds[rounds.size - half..], rung)
    if disagree(first, last) { unsettled.push(rung) }
  }

  unsettled
}

fn disagree(a: F64, b: F64) -> Bool { max(a, b) > 3.0 * min(a, b) + 0.1 }

fn susceptibility(experiment: Experiment, rounds: [Frozen<Round>], rung: Rung) -> F64 {
  variance(magnetizations(rounds, rung)) / (F64(experiment.spins()) * experiment.temperature(rung))
}

fn magnetizations(rounds: [Frozen<Round>], rung: Rung) -> List<F64> {
  rounds.map(round => F64(round.entries[rung].reading.magnetization.abs()))
}

fn mean(values: [F64]) -> F64 {
  var total = 0.0
  for value in values { total += value }
  total / F64(values.size)
}

fn variance(values: [F64]) -> F64 {
  middle = mean(values)
  mean(values.map(value => (value - middle).powi(2)))
}
