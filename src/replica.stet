// One copy of the model. In each round it sweeps, offers its energy, and settles the swap.
import ./experiment { CopyId, Experiment, Rung }
import ./grid { Grid, Reading }
import ./swap
import ./undisturbed

// What happened on one rung in one round.
pub data Entry { holder: CopyId, reading: Reading, next_rung: Rung }

pub spec fn Entry.is_undisturbed(self, experiment: Experiment, round: Size, rung: Rung) -> Bool {
  @holder == undisturbed.holder(experiment, round, rung)
    and @reading == undisturbed.reading(experiment, round, rung)
    and @next_rung == undisturbed.next_rung(experiment, round, rung)
}

// What a copy tells its partner.
pub type Offer {
  pub readonly experiment: Experiment,
  pub readonly round: Size,
  pub readonly rung: Rung,
  pub readonly energy: Int,
}
  claim @energy == undisturbed.reading(@experiment, @round, @rung).energy

// The offer that was made on a rung, as its entry records it.
pub fn Offer.recorded(experiment: Experiment, round: Size, rung: Rung, entry: Entry) -> Offer {
  proved require entry.is_undisturbed(experiment, round, rung)

  Offer { experiment, round, rung, energy: entry.reading.energy }
}

pub fn Offer.partner(self) -> Rung { swap.partner(@experiment, @round, @rung) }

// What a copy reports once it has settled a round.
pub type Outcome {
  pub readonly experiment: Experiment,
  pub readonly round: Size,
  pub readonly rung: Rung,
  pub readonly entry: Entry,
}
  claim @entry.is_undisturbed(@experiment, @round, @rung)

pub fn Outcome.offer(self) -> Offer { Offer.recorded(@experiment, @round, @rung, @entry) }

pub type Replica {
  pub readonly experiment: Experiment,
  pub readonly id: CopyId,
  pub readonly round: Size,  // the first round that it hasn't settled
  pub readonly rung: Rung,
  grid: Frozen<Grid>,  // shared with its snapshots, until it sweeps
  reading: Reading?,   // none until it has swept in this round
  pub readonly last_outcome: Outcome?,
}
  claim @rung < @experiment.copies
  claim @id == undisturbed.holder(@experiment, @round, @rung)
  claim if @reading is some(reading) {
    @grid.value == undisturbed.grid_after(@experiment, @round, @rung) and reading == @grid.reading()
  } else {
    @grid.value == undisturbed.grid_before(@experiment, @round, @rung)
  }

pub fn Replica.new(experiment: Experiment, id: CopyId) -> Replica {
  require id < experiment.copies

  grid = match experiment.start {
    :ordered => Grid.all_up(experiment.side)
    :random => Grid.random(experiment.side, experiment.seed_for(:first_grid, 0, id))
  }

  Replica {
    experiment,
    id,
    round: 0,
    rung: id,
    grid: Frozen.of(grid),
    reading: none,
    last_outcome: none,
  }
}

pub fn Replica.has_swept(self) -> Bool { @reading is not none }
pub fn Replica.partner(self) -> Rung { swap.partner(@experiment, @round, @rung) }

// The copy as it is now, for a message.
pub fn Replica.snapshot(self) -> Replica {
  // However large the grid is, any number of these can be on their way.
  claim never allocates

  self
}

pub fn Replica.sweep(edit self) {
  require not @has_swept()

  seed = @experiment.seed_for(:sweeps, @round, @rung)
  @grid = Frozen.of(@grid.swept(@experiment.temperature(@rung), @experiment.sweeps, seed))
  @reading = @grid.reading()
}

// Returns none until the copy has swept.
pub fn Replica.offer(self) -> Offer? {
  reading = try @reading
  Offer { experiment: @experiment, round: @round, rung: @rung, energy: reading.energy }
}

// Decides the swap and starts the next round. Only the rung changes hands, and never the grid.
// A copy that has no partner settles with its own offer.
pub fn Replica.settle(edit self, offer: Offer) -> Outcome {
  require offer.experiment == @experiment and offer.round == @round and offer.rung == @partner()

  reading = @reading else panic("a copy sweeps before it settles")
  next_rung = swap.next_rung(@experiment, @round, @rung, reading.energy, offer.energy)
  entry = Entry { holder: @id, reading, next_rung }
  outcome = Outcome { experiment: @experiment, round: @round, rung: @rung, entry }

  proof undisturbed.swaps_are_mutual(@experiment, @round, @rung)
  @round += 1
  @rung = next_rung
  @reading = none
  @last_outcome = outcome
  outcome
}
