// The run as it goes with no workers and no faults, as a function of the experiment alone.
//
// Every copy, offer, outcome and round claims to be a piece of this run. Workers can only get those
// from their own modules, so nothing that a worker or the network does can change a measurement.
import ./experiment { CopyId, Experiment, Rung }
import ./grid { Grid, Reading }
import ./swap

// The grid on a rung at the start of a round.
pub spec fn grid_before(experiment: Experiment, round: Size, rung: Rung) -> Grid {
  decreases (round, 0)

  if round == 0 {
    return match experiment.start {
      :ordered => Grid.all_up(experiment.side)
      :random => Grid.random(experiment.side, experiment.seed_for(:first_grid, 0, rung))
    }
  }

  grid_after(experiment, round - 1, next_rung(experiment, round - 1, rung))
}

// The same grid after the round's sweeps.
pub spec fn grid_after(experiment: Experiment, round: Size, rung: Rung) -> Grid {
  decreases (round, 1)

  // Past the top of the ladder there's no temperature, and no copy.
  before = grid_before(experiment, round, rung)
  if rung >= experiment.copies { return before }

  seed = experiment.seed_for(:sweeps, round, rung)
  before.swept(experiment.temperature(rung), experiment.sweeps, seed)
}

pub spec fn reading(experiment: Experiment, round: Size, rung: Rung) -> Reading {
  decreases (round, 2)

  grid_after(experiment, round, rung).reading()
}

pub spec fn next_rung(experiment: Experiment, round: Size, rung: Rung) -> Rung {
  decreases (round, 3)

  if rung >= experiment.copies { return rung }

  own = reading(experiment, round, rung)
  other = reading(experiment, round, swap.partner(experiment, round, rung))
  swap.next_rung(experiment, round, rung, own.energy, other.energy)
}

pub spec fn holder(experiment: Experiment, round: Size, rung: Rung) -> CopyId {
  if round == 0 {
    rung
  } else {
    holder(experiment, round - 1, next_rung(experiment, round - 1, rung))
  }
}

// This is why the definitions above can use `next_rung` to look back a round.
pub proof fn swaps_are_mutual(experiment: Experiment, round: Size, rung: Rung) {
  require rung < experiment.copies

  claim next_rung(experiment, round, rung) < experiment.copies
  claim next_rung(experiment, round, next_rung(experiment, round, rung)) == rung
}

pub proof fn holders_differ(experiment: Experiment, round: Size, a: Rung, b: Rung) {
  require a < experiment.copies and b < experiment.copies

  claim holder(experiment, round, a) < experiment.copies
  claim if a != b { holder(experiment, round, a) != holder(experiment, round, b) }

  if round > 0 {
    before = round - 1

    // Swaps can be undone, so two different rungs got their copies from two different rungs.
    swaps_are_mutual(experiment, before, a)
    swaps_are_mutual(experiment, before, b)  // The argument is the same for either rung.
    holders_differ(
      experiment,
      before,
      next_rung(experiment, before, a),
      next_rung(experiment, before, b),
    )
  }
}
