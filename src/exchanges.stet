// How a worker takes its copies through a round.
part of worker

// Repeats begin this many heartbeats before a round's sweeps can be over, so that what was lost is
// mostly made good by then.
const head_start = 4

fn Worker.next_job(self) -> Job? {
  id = try @current.holdings.next_to_sweep()
  Job { stage: @stage().number, id, round: @current.holdings.grid_rounds[id] }
}

fn Worker.has_backlog(self, job_time: JobTime) -> Bool {
  owed = @current.holdings.due_by(@open_round())

  // The job in hand may be about to end.
  job_time * 1us * (owed - 1) > @timing.heartbeat * head_start
}

fn Worker.finish(edit self, job: Job) {
  @is_busy = false

  // A later stage or a later grid may have come meanwhile.
  if job.stage != @stage().number or @replica(job.id).round != job.round { return }
  @current.holdings.sweep(job.id)
  @negotiate(job.id)
}

// Makes a copy's offer, if it has swept and the ledger says who its partner is. If that round
// is complete already, the copy is replaying it, and the ledger has its partner's offer.
fn Worker.negotiate(edit self, id: CopyId) {
  offer = @replica(id).offer() else return
  if offer.round < @open_round() {
    _ = @current.holdings.settle(id, @ledger().offer(offer.round, offer.partner()))
  } else if offer.round == @open_round() {
    @send_offer(offer)
    @settle_if_offered(id)
  }
}

// Says again all that a copy has said in the open round. A copy that has settled and moved on still
// repeats its offer, since its partner may never have got it.
fn Worker.repeat(edit self, id: CopyId) {
  last_outcome = copy @replica(id).last_outcome
  if last_outcome is some(outcome) and outcome.round == @open_round() {
    @send_offer(outcome.offer())
    @send(@peers.keeper(), :outcome(Frozen.of(outcome)))
  } else {
    @negotiate(id)
  }
}

fn Worker.send_offer(edit self, offer: Offer) {
  @send(@current.holdings.host(@ledger().holder(offer.partner())), :offer(offer))
}

// An offer can come before its partner has swept, or before this worker has heard that the last
// round is complete. So it's kept.
fn Worker.consider(edit self, offer: Offer) {
  if offer.round < @open_round() { return }
  @current.offers[(offer.round, offer.rung)] = offer

  id = @ledger().holder(offer.partner())
  if offer.round == @open_round() and @current.holdings.is_hosting(id) { @settle_if_offered(id) }
}

fn Worker.settle_if_offered(edit self, id: CopyId) {
  own = @replica(id).offer() else return
  if own.round != @open_round() { return }
  offer = @current.offers.get((own.round, own.partner())) else return
  outcome = @current.holdings.settle(id, offer)
  @send(@peers.keeper(), :outcome(Frozen.of(outcome)))
  @back_up_if_due(id)
}

// The keeper records the round at once, so that it's ready for the next round's outcomes.
fn Worker.collect(edit self, outcome: Outcome) {
  round = @current.ledger.report(outcome) else return
  @broadcast(:rounds([round]))
  @record([round])
}

// A round can overtake those before it, and then it waits for them.
fn Worker.record(edit self, rounds: [Frozen<Round>]) {
  for round in rounds {
    if round.number >= @open_round() { @current.early_rounds[round.number] = round }
  }

  var is_news = false
  while @current.early_rounds.swap_remove(@open_round()) is some(round) {
    if @current.ledger.append(round) { is_news = true }
  }

  if not is_news { return }
  if @has_ended_trial() {
    trial = Trial {
      number: @stage().number + 1,
      copies: @ledger().experiment.copies,
      rounds: @current.round_count,
    }

    @actions.push(:ended(trial))
  }

  open_round = @open_round()
  @current.offers.retain((_, offer) => offer.round >= open_round)
  for replica in replace(edit @current.early_grids, []) { @keep(replica) }
  for id in copy @current.holdings.hosted { @negotiate(id) }
}
