// When a worker says things again, and when it holds off.
//
// Offers and outcomes aren't acknowledged, so the only sign that one was lost is a round that stays
// open from one heartbeat to the next. But a round also stays open while any worker has a backlog
// of sweeps to do for it, and repeats would then only flood the network.
part of worker

// Repeats begin this many heartbeats before a round's sweeps can be over, so that what was lost is
// mostly made good by then.
const head_start = 4

// Enough that an answer nearly always comes in time, even if half of all messages are lost.
const pings_per_beat = 8

fn Worker.repeat_or_hold_off(edit self) {
  if @peers.any_status(@stage().number, status => status.has_backlog) {
    @ping_overdue()
  } else if @current.round_at_last_beat == @open_round() {
    for id in copy @current.holdings.hosted { @repeat(id) }
  }

  @current.round_at_last_beat = @open_round()
}

// Each worker tells this in its status, to itself too.
fn Worker.has_backlog(self, job_time: JobTime) -> Bool {
  owed = @current.holdings.due_by(@open_round())

  // The job in hand may be about to end.
  job_time * 1us * (owed - 1) > @timing.heartbeat * head_start
}

// Says again all that a copy has said in the open round. A copy that has settled and moved on still
// repeats its offer, since its partner may never have got it.
fn Worker.repeat(edit self, id: CopyId) {
  last_outcome = copy @replica(id).last_outcome
  if last_outcome is some(outcome) and outcome.round == @open_round() {
    @send_offer(outcome.offer())
    @send(@peers.keeper(), :outcome(Frozen.of(outcome)))
  } else {
    @negotiate(id)
  }
}

// With no repeats going round, a few lost heartbeats would be enough to move copies. So the keeper
// checks on the others, and they check on it.
fn Worker.ping_overdue(edit self) {
  keeper = @peers.keeper()
  for id in 0..@plan.workers {
    if (keeper == @id or keeper == id) and @is_overdue(id) {
      for _ in 0..pings_per_beat { @send(id, :ping) }
    }
  }
}

// Whether another worker has missed a heartbeat, though it still seems to be up. One silent beat is
// usual, since the present one has just been counted.
fn Worker.is_overdue(self, id: WorkerId) -> Bool {
  id != @id and @peers.silent_beats(id) > 1 and @peers.seems_up(id)
}
