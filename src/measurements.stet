// What the ledger says about each temperature.
import ./experiment { Rung }
import ./ledger { Ledger }
import ./swap

// The four quantities of the magnet are per spin.
pub data Measurement {
  temperature: F64,
  energy: F64,
  magnetization: F64,  // ignoring its sign
  heat_capacity: F64,
  susceptibility: F64,
  swaps_offered: Int,  // between this rung and the one above
  swaps_made: Int,
}

// Averages over the rounds after the first `warmup`.
pub fn measure(ledger: Ledger, warmup: Int, rung: Rung) -> Measurement {
  require 0 <= warmup < ledger.rounds.size

  experiment = ledger.experiment
  rounds = ledger.rounds[warmup..]
  energies = rounds.map(round => F64(round.entries[rung].reading.energy))
  magnetizations = rounds.map(round => F64(round.entries[rung].reading.magnetization.abs()))
  temperature = experiment.temperature(rung)
  spins = F64(experiment.spins())

  Measurement {
    temperature,
    energy: mean(energies) / spins,
    magnetization: mean(magnetizations) / spins,
    heat_capacity: variance(energies) / (spins * temperature * temperature),
    susceptibility: variance(magnetizations) / (spins * temperature),
    swaps_offered: rounds.count(round => swap.partner(experiment, round.number, rung) > rung),
    swaps_made: rounds.count(round => round.entries[rung].next_rung > rung),
  }
}

fn mean(values: [F64]) -> F64 {
  var total = 0.0
  for value in values { total += value }
  total / F64(values.size)
}

fn variance(values: [F64]) -> F64 {
  middle = mean(values)
  mean(values.map(value => (value - middle).powi(2)))
}
