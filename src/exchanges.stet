// How a worker takes its copies through a round.
part of worker

fn Worker.next_job(self) -> Job? {
  id = try @current.holdings.next_to_sweep()
  Job { stage: @stage().number, id, round: @current.holdings.grid_rounds[id] }
}

fn Worker.finish(edit self, job: Job) {
  @is_busy = false

  // A later stage or a later grid may have come meanwhile.
  if job.stage != @stage().number or @replica(job.id).round != job.round { return }
  @current.holdings.sweep(job.id)
  @negotiate(job.id)
}

// Makes a copy's offer, if it has swept and the ledger says who its partner is. If that round
// is complete already, the copy is replaying it, and the ledger has its partner's offer.
fn Worker.negotiate(edit self, id: CopyId) {
  offer = @replica(id).offer() else return
  if offer.round < @open_round() {
    _ = @current.holdings.settle(id, @ledger().offer(offer.round, offer.partner()))
  } else if offer.round == @open_round() {
    @send_offer(offer)
    @settle_if_offered(id)
  }
}

fn Worker.send_offer(edit self, offer: Offer) {
  @send(@current.holdings.host(@ledger().holder(offer.partner())), :offer(offer))
}

// An offer can come before its partner has swept, or before this worker has heard that the last
// round is complete. So it's kept.
fn Worker.consider(edit self, offer: Offer) {
  if offer.round < @open_round() { return }
  @current.offers[(offer.round, offer.rung)] = offer

  id = @ledger().holder(offer.partner())
  if offer.round == @open_round() and @current.holdings.is_hosting(id) { @settle_if_offered(id) }
}

fn Worker.settle_if_offered(edit self, id: CopyId) {
  own = @replica(id).offer() else return
  if own.round != @open_round() { return }
  offer = @current.offers.get((own.round, own.partner())) else return
  outcome = @current.holdings.settle(id, offer)
  @send(@peers.keeper(), :outcome(Frozen.of(outcome)))
  @back_up_if_due(id)
}

// The keeper records the round at once, so that it's ready for the next round's outcomes.
fn Worker.collect(edit self, outcome: Outcome) {
  round = @current.ledger.report(outcome) else return
  @broadcast(:rounds([round]))
  @record([round])
}

fn Worker.ask_for_rounds(edit self) {
  ahead = @peers.furthest_past(@stage().number, @open_round(), peer => peer.open_round) else return
  @send(ahead, :want_rounds(@open_round()))
}

// A round can overtake those before it, and then it waits for them.
fn Worker.record(edit self, rounds: [Frozen<Round>]) {
  for round in rounds {
    if round.number >= @open_round() { @current.early_rounds[round.number] = round }
  }

  var is_news = false
  while @current.early_rounds.swap_remove(@open_round()) is some(round) {
    if @current.ledger.append(round) { is_news = true }
  }

  if not is_news { return }
  if @has_ended_trial() {
    trial = Trial {
      number: @stage().number + 1,
      copies: @ledger().experiment.copies,
      rounds: @current.round_count,
    }

    @actions.push(:ended(trial))
  }

  open_round = @open_round()
  @current.offers.retain((_, offer) => offer.round >= open_round)
  for replica in replace(edit @current.early_grids, []) { @keep(replica) }
  for id in copy @current.holdings.hosted { @negotiate(id) }
}
