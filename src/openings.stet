// How a worker goes from one stage to the next.
part of worker

pub fn Worker.stage(self) -> read Stage { @opening.stage }

fn Worker.round_count(self) -> RoundCount { @plan.round_count(@stage()) }

fn Worker.has_ended_trial(self) -> Bool {
  @stage().is_trial() and @ledger.open_round() == @round_count()
}

// The keeper waits until it knows the speeds, so that no stage opens with copies on a worker that's
// down or slow. A trial may be over before the next heartbeat could move them.
fn Worker.open_next_stage(edit self) {
  claim @id == old @id and @plan == old @plan and identical(@peers, old @peers)
  claim if @peers.keeper() == @id and @peers.knows_speeds() {
    @opening.stage.number > (old @opening).stage.number
      and @is_placed_fairly()
      and @placement().hosts.size == @ledger.experiment.copies
  } else {
    @opening.stage.number == (old @opening).stage.number and @placement() == (old self).placement()
  }

  if @peers.keeper() != @id { return }
  candidates = @peers.candidates() else return

  stage = @stage().next(@ledger)
  dealt = Placement.first(stage.experiment().copies, @plan.workers)
  placement = Placement { ..dealt, hosts: rebalanced(dealt.hosts, candidates, @plan.slots) }
  @actions.push(:log(placement))
  @join(Frozen.of(Opening { stage, placement }))
  @broadcast(:opened)
}

// Only what it knows of its peers carries over. A job in hand runs to its end, and is wasted.
fn Worker.join(edit self, opening: Frozen<Opening>) {
  require opening.stage.given == @plan.experiment and opening.stage.fit == @plan.fit

  experiment = opening.stage.experiment()
  self = Worker {
    id: @id,
    plan: @plan,
    timing: @timing,
    opening,
    ledger: Ledger.new(experiment),
    peers: @peers,
    holdings: Holdings.new(@id, experiment, @plan.round_count(opening.stage), opening.placement),
    is_busy: @is_busy,
    actions: @actions,
  }
}
