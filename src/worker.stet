// The rules that every worker follows. A worker takes an event and returns what to do about it.
//
// Partners settle a swap between themselves, and each copy goes on to sweep at its new temperature
// at once. One worker, the keeper, collects the outcomes and announces the completed round, which
// tells each copy where to find its next partner.
//
// Nothing is acknowledged. At each heartbeat a worker repeats what a stalled round may be missing,
// and asks for what others have and it lacks.
//
// Any worker can be the keeper, and so can several at once. They need no election, since all of
// them can only record the same rounds (see undisturbed.stet).
part exchanges, hosting

import ./experiment { CopyId, Experiment, Rung }
import ./ledger { Ledger, Round }
import ./messages { Message, Status }
import ./peers { Peers }
import ./placement { JobTime, Placement, WorkerId, rebalanced }
import ./replica { Offer, Outcome, Replica }

pub type WorkerCount = Int where 1 <= it <= 1_000_000
pub type RoundCount = Int where it >= 1

// What every worker knows from the start.
pub data Plan { experiment: Experiment, rounds: RoundCount, workers: WorkerCount }

// One round's sweeps of one copy. A worker does one job at a time.
pub data Job { id: CopyId, round: Size }

pub type Event =
  | heartbeat(JobTime)  // with the machine's present speed
  | finished(Job)
  | received(from: WorkerId, Message)

pub type Action =
  | send(WorkerId, Message)
  | begin(Job)
  | log(Placement)  // one that this worker has made, for people to read

pub type Worker {
  id: WorkerId,
  pub readonly plan: Plan,
  pub readonly ledger: Ledger,
  peers: Peers,
  placement: Placement,
  hosted: List<CopyId> = [],
  replicas: Map<CopyId, Replica> = Map(),  // also backups, and those that it used to host
  offers: Map<(Size, Rung), Offer> = Map(),  // by round and rung, until that round is complete
  early_rounds: Map<Size, Frozen<Round>> = Map(),  // by number, until the ledger reaches them
  early_grids: List<Frozen<Replica>> = [],  // likewise
  round_at_last_beat: Size? = none,
  is_busy: Bool = false,
  actions: List<Action> = [],
}
  claim @ledger.experiment == @plan.experiment
  claim @peers.own_id == @id and @peers.count() == @plan.workers

pub fn Worker.new(id: WorkerId, plan: Plan) -> Worker {
  claim result.plan == plan

  var worker = Worker {
    id,
    plan,
    ledger: Ledger.new(plan.experiment),
    peers: Peers.new(id, plan.workers),
    placement: Placement.first(plan.experiment.copies, plan.workers),
  }

  worker.take_up_copies()
  worker
}

pub fn Worker.is_done(self) -> Bool { @ledger.open_round() == @plan.rounds }

pub fn Worker.handle(edit self, event: Event) -> List<Action> {
  claim @plan == old @plan

  // It counts each worker's silence in its own heartbeats, and any message ends that silence.
  claim every id in 0..@plan.workers {
    @peers.silence(id) == match event {
      :heartbeat(_) => (old @peers).silence(id) + 1
      :received(from, _) if from == id => 0
      else => (old @peers).silence(id)
    }
  }

  // It tells its own speed, and knows each worker's by that worker's latest status.
  claim before Worker.send(_, _, message) {
    if message is :status(status) { event == :heartbeat(status.job_time) }
  }

  claim every id in 0..@plan.workers {
    @peers.told_time(id) == match event {
      :received(from, :status(status)) if from == id => some(status.job_time)
      else => (old @peers).told_time(id)
    }
  }

  // A keeper places the copies at each heartbeat. Anyone else only takes a placement as it's told.
  claim match event {
    :heartbeat(_) if @peers.keeper() == @id and @peers.knows_speeds() =>
      @peers.is_fair(@placement.hosts) and @placement.hosts.size == (old @placement).hosts.size
    :received(_, :status(status)) if status.placement.supersedes(old @placement) =>
      @placement == status.placement
    else => @placement == old @placement
  }

  match event {
    :heartbeat(job_time) => @beat(job_time)
    :finished(job) => @finish(job)
    :received(from, message) => @receive(from, message)
  }

  if not @is_busy and @next_job() is some(job) {
    @is_busy = true
    @actions.push(:begin(job))
  }

  replace(edit @actions, [])
}

fn Worker.receive(edit self, from: WorkerId, message: Message) {
  @peers.hear(from)
  match message {
    :offer(offer) => @consider(offer)
    :outcome(outcome) => @collect(outcome)
    :rounds(rounds) => @record(rounds)
    :status(status) => {
      @peers.update(from, status)
      @adopt(status.placement)
    }
    :want_rounds(first) => if first < @ledger.open_round() {
      @send(from, :rounds(copy @ledger.rounds[first..]))
    }
    :grid(replica) => @keep(replica)
    :want_grid(id) => if @replicas.has(id) { @send_grid(from, id) }
  }
}

fn Worker.beat(edit self, job_time: JobTime) {
  @peers.beat()
  if @peers.keeper() == @id { @rebalance() }

  open_round = @ledger.open_round()
  grid_rounds = List.filled_by(@plan.experiment.copies, id => @replicas.get(id)?.round else 0)
  status =
    Message.status(Frozen.of(Status { open_round, job_time, placement: @placement, grid_rounds }))
  @send(@id, status)
  @broadcast(status)

  if @peers.furthest_past(open_round, peer => peer.open_round) is some(ahead) {
    @send(ahead, :want_rounds(open_round))
  }

  @ask_for_grids()
  if @round_at_last_beat == open_round {
    for id in copy @hosted { @repeat(id) }
  }

  @round_at_last_beat = open_round
}

// A worker talks to itself by messages too, so a partner on the same worker is no special case.
fn Worker.send(edit self, to: WorkerId, take message: Message) { @actions.push(:send(to, message)) }

fn Worker.broadcast(edit self, message: Message) {
  // A worker that was left out would take this one for down.
  claim every other in 0..@plan.workers {
    if other != @id {
      @actions.any(action => action is :send(to, _) and to == other)
    }
  }

  for to in 0..@plan.workers {
    if to != @id { @send(to, message) }
  }
}
