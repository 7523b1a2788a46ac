// The record of completed rounds. Every worker keeps one.
import ./experiment { CopyId, Experiment, Rung }
import ./replica { Entry, Offer, Outcome }

// A completed round, with an entry for each rung.
pub type Round {
  pub readonly experiment: Experiment,
  pub readonly number: Size,
  pub readonly entries: List<Entry>,
}

pub type Ledger {
  pub readonly experiment: Experiment,
  pub readonly rounds: List<Frozen<Round>>,
  reported: Map<Rung, Entry>,  // in the open round
}

pub fn Ledger.new(experiment: Experiment) -> Ledger {
  Ledger { experiment, rounds: [], reported: Map() }
}

// The first round that isn't complete.
pub fn Ledger.open_round(self) -> Size { @rounds.size }

// The copy that's on `rung` in the open round.
pub fn Ledger.holder(self, rung: Rung) -> CopyId {
  last = @rounds.last() else return rung

  // A swap is mutual, so the copy that came here came from where the last holder went.
  last.entries[last.entries[rung].next_rung].holder
}

// The offer that was made on `rung` in a completed round.
pub fn Ledger.offer(self, round: Size, rung: Rung) -> Offer {
  Offer.recorded(@experiment, round, rung, @rounds[round].entries[rung])
}

// Returns the open round if this outcome was the last that it lacked. So half of an exchange is
// never recorded. An outcome of any other round is ignored.
pub fn Ledger.report(edit self, outcome: Outcome) -> Frozen<Round>? {
  require outcome.experiment == @experiment

  if outcome.round != @open_round() { return none }
  @reported[outcome.rung] = outcome.entry
  if @reported.size < @experiment.copies { return none }

  entries = List.filled_by(@experiment.copies, rung => {
    @reported.get(rung) else panic("every rung has reported")
  })

  Frozen.of(Round { experiment: @experiment, number: outcome.round, entries })
}

// Returns false, and changes nothing, unless this is the open round.
pub fn Ledger.append(edit self, round: Frozen<Round>) -> Bool {
  require round.experiment == @experiment

  if round.number != @open_round() { return false }
  @rounds.push(round)
  @reported.clear()
  true
}
