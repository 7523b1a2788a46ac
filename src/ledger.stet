// The record of completed rounds. Every worker keeps one.
import ./experiment { CopyId, Experiment, Rung }
import ./replica { Entry, Offer, Outcome }
import ./undisturbed

// A completed round, with an entry for each rung.
pub type Round {
  pub readonly experiment: Experiment,
  pub readonly number: Size,
  pub readonly entries: List<Entry>,
}
  claim @entries.size == @experiment.copies
  claim every rung, entry in @entries { entry.is_undisturbed(@experiment, @number, rung) }

pub type Ledger {
  pub readonly experiment: Experiment,
  pub readonly rounds: List<Frozen<Round>>,
  reported: Map<Rung, Entry>,  // in the open round
}
  claim every number, round in @rounds {
    round.number == number and round.experiment == @experiment
  }
  claim every rung, entry in @reported { entry.is_undisturbed(@experiment, @rounds.size, rung) }

pub fn Ledger.new(experiment: Experiment) -> Ledger {
  Ledger { experiment, rounds: [], reported: Map() }
}

// The first round that isn't complete.
pub fn Ledger.open_round(self) -> Size { @rounds.size }

// The copy that's on `rung` in the open round.
pub fn Ledger.holder(self, rung: Rung) -> CopyId {
  last = @rounds.last() else return rung

  // A swap is mutual, so the copy that came here came from where the last holder went.
  last.entries[last.entries[rung].next_rung].holder
}

// The offer that was made on `rung` in a completed round.
pub fn Ledger.offer(self, round: Size, rung: Rung) -> Offer {
  Offer.recorded(@experiment, round, rung, @rounds[round].entries[rung])
}

// Returns the open round if this outcome was the last that it lacked. So half of an exchange is
// never recorded. An outcome of any other round is ignored.
pub fn Ledger.report(edit self, outcome: Outcome) -> Frozen<Round>? {
  require outcome.experiment == @experiment

  if outcome.round != @open_round() { return none }
  @reported[outcome.rung] = outcome.entry
  if @reported.size < @experiment.copies { return none }

  entries = List.filled_by(@experiment.copies, rung => {
    @reported.get(rung) else panic("every rung has reported")
  })

  Frozen.of(Round { experiment: @experiment, number: outcome.round, entries })
}

// Returns false, and changes nothing, unless this is the open round.
pub fn Ledger.append(edit self, round: Frozen<Round>) -> Bool {
  require round.experiment == @experiment

  if round.number != @open_round() { return false }
  @rounds.push(round)
  @reported.clear()
  true
}

// In every completed round, each temperature belongs to exactly one copy. There are as many entries
// as copies, and no copy is in two of them, so none is left out either.
pub proof fn ladder_is_whole(round: Round, a: Rung, b: Rung) {
  require a < round.entries.size and b < round.entries.size

  claim round.entries.size == round.experiment.copies
  claim round.entries[a].holder < round.experiment.copies
  claim if a != b { round.entries[a].holder != round.entries[b].holder }

  undisturbed.holders_differ(round.experiment, round.number, a, b)
}

// No recorded swap is one-sided, and the next round finds each copy where it said it would go.
pub proof fn swaps_are_whole(ledger: Ledger, number: Size, rung: Rung) {
  require number < ledger.rounds.size and rung < ledger.experiment.copies

  spec entries = ledger.rounds[number].entries
  spec next = entries[rung].next_rung
  claim next < entries.size and entries[next].next_rung == rung
  claim if number + 1 < ledger.rounds.size {
    ledger.rounds[number + 1].entries[next].holder == entries[rung].holder
  }

  undisturbed.swaps_are_mutual(ledger.experiment, number, rung)
}

// Any two ledgers of one experiment agree on every round that both have, however they were filled.
pub proof fn ledgers_agree(a: Ledger, b: Ledger, number: Size) {
  require a.experiment == b.experiment
  require number < a.rounds.size and number < b.rounds.size

  claim a.rounds[number].entries == b.rounds[number].entries
}
