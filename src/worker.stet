// The rules that every worker follows. A worker takes an event and returns what to do about it.
//
// Partners settle a swap between themselves, and each copy goes on to sweep at its new temperature
// at once. One worker, the keeper, collects the outcomes and announces the completed round, which
// tells each copy where to find its next partner.
//
// Nothing is acknowledged. At each heartbeat a worker repeats what a stalled round may be missing,
// and asks for what others have and it lacks.
//
// Any worker can be the keeper, and so can several at once. They need no election, since all of
// them can only record the same rounds (see undisturbed.stet).
import ./experiment { CopyId, Experiment, Rung }
import ./ledger { Ledger, Round }
import ./messages { Message, Status }
import ./peers { Peers }
import ./placement { JobTime, Placement, WorkerId, rebalanced }
import ./replica { Offer, Outcome, Replica }

// How often a copy is backed up, and so about how many rounds are replayed after a crash.
const rounds_between_backups = 32

pub type WorkerCount = Int where 1 <= it <= 1_000_000
pub type RoundCount = Int where it >= 1

// What every worker knows from the start.
pub data Plan { experiment: Experiment, rounds: RoundCount, workers: WorkerCount }

// One round's sweeps of one copy. A worker does one job at a time.
pub data Job { id: CopyId, round: Size }

pub type Event =
  | heartbeat(JobTime)  // with the machine's present speed
  | finished(Job)
  | received(from: WorkerId, Message)

pub type Action =
  | send(WorkerId, Message)
  | begin(Job)
  | log(Placement)  // one that this worker has made, for people to read

pub type Worker {
  id: WorkerId,
  plan: Plan,
  pub readonly ledger: Ledger,
  peers: Peers,
  placement: Placement,
  hosted: List<CopyId> = [],
  replicas: Map<CopyId, Replica> = Map(),    // also backups, and those that it used to host
  offers: Map<(Size, Rung), Offer> = Map(),  // by round and rung, until that round is complete
  round_at_last_beat: Size? = none,
  is_busy: Bool = false,
  actions: List<Action> = [],
}

pub fn Worker.new(id: WorkerId, plan: Plan) -> Worker {
  var worker = Worker {
    id,
    plan,
    ledger: Ledger.new(plan.experiment),
    peers: Peers.new(id, plan.workers),
    placement: Placement.first(plan.experiment.copies, plan.workers),
  }

  worker.take_up_copies()
  worker
}

pub fn Worker.is_done(self) -> Bool { @ledger.open_round() == @plan.rounds }

pub fn Worker.handle(edit self, event: Event) -> List<Action> {
  match event {
    :heartbeat(job_time) => @beat(job_time)
    :finished(job) => @finish(job)
    :received(from, message) => @receive(from, message)
  }

  if not @is_busy and @next_job() is some(job) {
    @is_busy = true
    @actions.push(:begin(job))
  }

  replace(edit @actions, [])
}

fn Worker.receive(edit self, from: WorkerId, message: Message) {
  @peers.hear(from)
  match message {
    :offer(offer) => @consider(offer)
    :outcome(outcome) => @collect(outcome)
    :rounds(rounds) => @record(rounds)
    :status(status) => {
      @peers.update(from, status)
      @adopt(status.placement)
    }
    :want_rounds(first) => if first < @ledger.open_round() {
      @send(from, :rounds(copy @ledger.rounds[first..]))
    }
    :grid(replica) => @keep(replica.value)
    :want_grid(id) => if @replicas.has(id) { @send_grid(from, id) }
  }
}

fn Worker.beat(edit self, job_time: JobTime) {
  @peers.beat()
  if @peers.keeper() == @id { @rebalance() }

  open_round = @ledger.open_round()
  grid_rounds = List.filled_by(@plan.experiment.copies, id => @replicas.get(id)?.round else 0)
  status =
    Message.status(Frozen.of(Status { open_round, job_time, placement: @placement, grid_rounds }))
  @send(@id, status)
  @broadcast(status)

  if @peers.furthest_past(open_round, peer => peer.open_round) is some(ahead) {
    @send(ahead, :want_rounds(open_round))
  }

  @ask_for_grids()
  if @round_at_last_beat == open_round {
    for id in copy @hosted { @repeat(id) }
  }

  @round_at_last_beat = open_round
}

fn Worker.rebalance(edit self) {
  candidates = @peers.candidates() else return
  hosts = rebalanced(@placement.hosts, candidates)
  if hosts == @placement.hosts { return }

  next = Placement { version: @placement.version + 1, hosts }
  @actions.push(:log(next))
  @adopt(next)
}

// Nobody has to agree to a placement. Two hosts of one copy just do the same work twice.
fn Worker.adopt(edit self, newer: Placement) {
  if not newer.supersedes(@placement) { return }
  @placement = newer
  @take_up_copies()
  @ask_for_grids()
  for id in copy @hosted { @negotiate(id) }
}

// A copy that this worker has never had starts from the seed. It replays the ledger, unless
// somebody sends a later grid.
fn Worker.take_up_copies(edit self) {
  @hosted.clear()
  for id, host in @placement.hosts {
    if host != @id { continue }
    @hosted.push(id)
    if not @replicas.has(id) { @replicas[id] = Replica.new(@plan.experiment, id) }
  }
}

fn Worker.ask_for_grids(edit self) {
  for id in copy @hosted {
    round = @replica(id).round
    if round >= @ledger.open_round() { continue }
    if @peers.furthest_past(round, peer => peer.grid_rounds[id]) is some(owner) {
      @send(owner, :want_grid(id))
    }
  }
}

fn Worker.send_grid(edit self, to: WorkerId, id: CopyId) {
  @send(to, :grid(Frozen.of(@replica(id))))
}

fn Worker.keep(edit self, replica: Replica) {
  if @replicas.get(replica.id) is some(own) and own.round >= replica.round { return }

  // A copy only remembers one outcome. If it were any further ahead, and those who completed the
  // open round crashed, it couldn't help to complete that round again.
  if replica.round > @ledger.open_round() + 1 { return }

  @replicas[replica.id] = replica
  if @host(replica.id) == @id { @repeat(replica.id) }
}

// The copy that's furthest behind goes first, since the open round may be waiting for it.
fn Worker.next_job(self) -> Job? {
  due = @hosted.filter_map(id => {
    replica = @replica(id)
    if replica.has_swept() or replica.round == @plan.rounds { return none }
    Job { id, round: replica.round }
  })

  due.min_by(job => job.round)
}

fn Worker.finish(edit self, job: Job) {
  @is_busy = false

  // A later grid may have come meanwhile.
  if @replica(job.id).round != job.round { return }
  @replica(job.id).sweep()
  @negotiate(job.id)
}

// Makes a copy's offer, if it has swept and the ledger says who its partner is. If that round
// is complete already, the copy is replaying it, and the ledger has its partner's offer.
fn Worker.negotiate(edit self, id: CopyId) {
  offer = @replica(id).offer() else return
  if offer.round < @ledger.open_round() {
    _ = @replica(id).settle(@ledger.offer(offer.round, offer.partner()))
  } else if offer.round == @ledger.open_round() {
    @send_offer(offer)
    @settle_if_offered(id)
  }
}

// Says again all that a copy has said in the open round. A copy that has settled and moved on still
// repeats its offer, since its partner may never have got it.
fn Worker.repeat(edit self, id: CopyId) {
  if @replica(id).last_outcome is some(outcome) and outcome.round == @ledger.open_round() {
    @send_offer(outcome.offer())
    @send(@peers.keeper(), :outcome(outcome))
  } else {
    @negotiate(id)
  }
}

fn Worker.send_offer(edit self, offer: Offer) {
  @send(@host(@ledger.holder(offer.partner())), :offer(offer))
}

// An offer can come before its partner has swept, or before this worker has heard that the last
// round is complete. So it's kept.
fn Worker.consider(edit self, offer: Offer) {
  if offer.round < @ledger.open_round() { return }
  @offers[(offer.round, offer.rung)] = offer

  id = @ledger.holder(offer.partner())
  if offer.round == @ledger.open_round() and @host(id) == @id { @settle_if_offered(id) }
}

fn Worker.settle_if_offered(edit self, id: CopyId) {
  own = @replica(id).offer() else return
  if own.round != @ledger.open_round() { return }
  offer = @offers.get((own.round, own.partner())) else return
  outcome = @replica(id).settle(offer)
  @send(@peers.keeper(), :outcome(outcome))

  is_backup_due = @replica(id).round % rounds_between_backups == 0
  if is_backup_due and @peers.neighbor() is some(neighbor) { @send_grid(neighbor, id) }
}

// The keeper records the round at once, so that it's ready for the next round's outcomes.
fn Worker.collect(edit self, outcome: Outcome) {
  round = @ledger.report(outcome) else return
  @broadcast(:rounds([round]))
  @record([round])
}

fn Worker.record(edit self, rounds: [Frozen<Round>]) {
  var is_news = false
  for round in rounds {
    if @ledger.append(round) { is_news = true }
  }

  if not is_news { return }
  open_round = @ledger.open_round()
  @offers.retain((_, offer) => offer.round >= open_round)
  for id in copy @hosted { @negotiate(id) }
}

fn Worker.host(self, id: CopyId) -> WorkerId { @placement.hosts[id] }

fn Worker.replica(self, id: CopyId) -> edit Replica {
  @replicas.get(id) else panic("a worker has a grid for each copy that it hosts")
}

// A worker talks to itself by messages too, so a partner on the same worker is no special case.
fn Worker.send(edit self, to: WorkerId, take message: Message) { @actions.push(:send(to, message)) }

fn Worker.broadcast(edit self, message: Message) {
  for to in 0..@plan.workers {
    if to != @id { @send(to, message) }
  }
}
