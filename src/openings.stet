// How a worker goes from one stage to the next.
part of worker

fn StageState.new(id: WorkerId, plan: Plan, opening: Frozen<Opening>) -> StageState {
  claim result.opening == opening and result.holdings.placement == opening.placement
  claim result.ledger.experiment == opening.stage.experiment()

  experiment = opening.stage.experiment()
  round_count = if opening.stage.task is :trial(fit, _) { fit.trial_rounds } else { plan.rounds }
  StageState {
    opening,
    round_count,
    ledger: Ledger.new(experiment),
    holdings: Holdings.new(id, experiment, round_count, opening.placement),
  }
}

fn Worker.has_ended_trial(self) -> Bool {
  @stage().is_trial() and @open_round() == @current.round_count
}

// The keeper waits until it knows the speeds, so that no stage opens with copies on a worker that's
// down or slow. A trial may be over before the next heartbeat could move them.
fn Worker.open_next_stage(edit self) {
  claim @id == old @id and @plan == old @plan and identical(@peers, old @peers)
  claim if @peers.keeper() == @id and @peers.knows_speeds() {
    @stage().number > (old self).stage().number
      and @is_placed_fairly()
      and @placement().hosts.size == @ledger().experiment.copies
  } else {
    @stage().number == (old self).stage().number and @placement() == (old self).placement()
  }

  if @peers.keeper() != @id { return }
  candidates = @peers.candidates() else return

  stage = @stage().next(@ledger())
  dealt = Placement.first(stage.experiment().copies, @plan.workers)
  placement = Placement { ..dealt, hosts: rebalanced(dealt.hosts, candidates, @plan.slots) }
  @actions.push(:log(placement))
  @join(Frozen.of(Opening { stage, placement }))
  @broadcast(:opened)
}

// A job in hand runs to its end, and is wasted.
fn Worker.join(edit self, opening: Frozen<Opening>) {
  require opening.stage.given == @plan.experiment and opening.stage.fit == @plan.fit

  @current = StageState.new(@id, @plan, opening)
}
