// Who may swap with whom, and whether they do. Each partner works this out for itself.
import random
import ./experiment { Experiment, Rung }

// Even rounds pair rung 0 with 1, 2 with 3 and so on. Odd rounds pair 1 with 2, and 3 with 4.
// A rung that's left over at an end of the ladder is its own partner.
pub fn partner(experiment: Experiment, round: Size, rung: Rung) -> Rung {
  claim if rung < experiment.copies { result < experiment.copies }
  claim rung - 1 <= result <= rung + 1

  if rung % 2 == round % 2 {
    if rung + 1 < experiment.copies { rung + 1 } else { rung }
  } else {
    if rung > 0 { rung - 1 } else { rung }
  }
}

// Returns the rung that the copy on `rung` holds after this round.
pub fn next_rung(
  experiment: Experiment,
  round: Size,
  rung: Rung,
  energy: Int,
  partner_energy: Int,
) -> Rung {
  // Partners that never swapped would agree too. But a lower energy always moves down, as does a
  // tie.
  claim if partner(experiment, round, rung) < rung and energy <= partner_energy {
    result == rung - 1
  }

  other = partner(experiment, round, rung)
  is_swapped = if rung < other {
    is_accepted(experiment, round, rung, energy, partner_energy)
  } else {
    other < rung and is_accepted(experiment, round, other, partner_energy, energy)
  }

  if is_swapped { other } else { rung }
}

// The Metropolis rule for the rung `colder` and the one above it.
fn is_accepted(
  experiment: Experiment,
  round: Size,
  colder: Rung,
  cold_energy: Int,
  hot_energy: Int,
) -> Bool {
  if hot_energy <= cold_energy { return true }

  gap = 1.0 / experiment.temperature(colder) - 1.0 / experiment.temperature(colder + 1)
  var rng = random.new(experiment.seed_for(:swap, round, colder))
  rng.chance((gap * (F64(cold_energy) - F64(hot_energy))).exp())
}

// Whatever their energies are, two partners either trade rungs or both stay where they are.
pub proof fn partners_agree(experiment: Experiment, round: Size, a: Rung, at_a: Int, at_b: Int) {
  require a < experiment.copies

  spec b = partner(experiment, round, a)
  spec next_a = next_rung(experiment, round, a, at_a, at_b)
  spec next_b = next_rung(experiment, round, b, at_b, at_a)
  claim partner(experiment, round, b) == a
  claim (next_a == b and next_b == a) or (next_a == a and next_b == b)
}

// The ladder has no break that a copy can't cross: any two neighbors are partners every other
// round.
pub proof fn neighbors_meet(experiment: Experiment, round: Size, next: Size, rung: Rung) {
  require next == round + 1 and rung + 1 < experiment.copies

  claim (partner(experiment, round, rung) == rung + 1)
    != (partner(experiment, next, rung) == rung + 1)
}
