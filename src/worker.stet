// The rules that every worker follows. A worker takes an event and returns what to do about it.
//
// Partners settle a swap between themselves, and each copy goes on to sweep at its new temperature
// at once. One worker, the keeper, collects the outcomes and announces the completed round, which
// tells each copy where to find its next partner.
//
// Any message may be lost. So at each heartbeat a worker asks for the rounds and grids that others
// have and it lacks, and repeats what a stalled round may be missing. While a round is only waiting
// for a long queue of sweeps, it holds off those repeats, and pings overdue workers instead (see
// repeats.stet).
//
// Any worker can be the keeper, and so can several at once. They need no election, since all of
// them can only record the same rounds (see undisturbed.stet).
//
// With a fit, the workers go through each trial in that way, and then the real run. The keeper
// opens each new stage. A worker leaves its own as soon as it hears of a later one.
part exchanges, hosting, openings, repeats

import ./experiment { CopyId, Experiment, Rung }
import ./fit { Fit }
import ./holdings { Holdings }
import ./ledger { Ledger, Round }
import ./messages { Message, Opening, Status }
import ./network { Timing }
import ./peers { Peers }
import ./placement { JobTime, Placement, Slots, WorkerId, rebalanced }
import ./replica { Offer, Outcome, Replica }
import ./stage { Stage }

pub type WorkerCount = Int where 1 <= it <= 1_000_000
pub type RoundCount = Int where it >= 1

// What every worker knows from the start.
pub data Plan {
  experiment: Experiment,
  rounds: RoundCount,
  workers: WorkerCount,
  fit: Fit? = none,
  slots: Slots? = none,
}

// One round's sweeps of one copy. A worker does one job at a time.
pub data Job { stage: Size, id: CopyId, round: Size }

// Trials are numbered from 1.
pub data Trial { number: Size, copies: Size, rounds: Size }

pub type Event =
  | heartbeat(JobTime)  // with the machine's present speed
  | finished(Job)
  | received(from: WorkerId, Frozen<Opening>, Message)

pub type Action =
  | send(WorkerId, Frozen<Opening>, Message)
  | begin(Job)
  | log(Placement)  // one that this worker has made, for people to read
  | ended(Trial)    // It has recorded the trial's last round.

// Only `current` is replaced when a new stage begins.
pub type Worker {
  id: WorkerId,
  pub readonly plan: Plan,
  timing: Timing,
  peers: Peers,
  is_busy: Bool = false,       // with a job, which may be of an earlier stage
  actions: List<Action> = [],  // in answer to the event in hand
  current: StageState,
}
  claim @current.opening.stage.given == @plan.experiment and @current.opening.stage.fit == @plan.fit
  claim @current.ledger.experiment == @current.opening.stage.experiment()
  claim @peers.own_id == @id and @peers.count() == @plan.workers

// All that a worker knows of the stage that it's in, and forgets when it leaves.
type StageState {
  opening: Frozen<Opening>,
  round_count: RoundCount,
  ledger: Ledger,
  holdings: Holdings,
  offers: Map<(Size, Rung), Offer> = Map(),  // by round and rung, until that round is complete
  early_rounds: Map<Size, Frozen<Round>> = Map(),  // by number, until the ledger reaches them
  early_grids: List<Frozen<Replica>> = [],  // likewise
  handovers: Map<(WorkerId, CopyId), Duration> = Map(),  // how long each may still be under way
  round_at_last_beat: Size? = none,
}

pub fn Worker.new(id: WorkerId, plan: Plan, timing: Timing) -> Worker {
  claim result.plan == plan

  stage = Stage.first(plan.experiment, plan.fit)
  placement = Placement.first(stage.experiment().copies, plan.workers)
  current = StageState.new(id, plan, Frozen.of(Opening { stage, placement }))
  Worker { id, plan, timing, peers: Peers.new(id, plan.workers), current }
}

pub fn Worker.stage(self) -> read Stage { @current.opening.stage }
pub fn Worker.ledger(self) -> read Ledger { @current.ledger }
pub fn Worker.placement(self) -> read Placement { @current.holdings.placement }
fn Worker.open_round(self) -> Size { @current.ledger.open_round() }
fn Worker.replica(self, id: CopyId) -> read Replica { @current.holdings.replica(id) }

pub fn Worker.is_done(self) -> Bool { not @stage().is_trial() and @open_round() == @plan.rounds }

pub fn Worker.handle(edit self, event: Event) -> List<Action> {
  claim @plan == old @plan

  // It counts each worker's silence in its own heartbeats, and any message ends that silence.
  claim every id in 0..@plan.workers {
    @peers.silence(id) == match event {
      :heartbeat(_) => (old @peers).silence(id) + 1
      :received(from, _, _) if from == id => 0
      else => (old @peers).silence(id)
    }
  }

  // It tells its own speed, and knows each worker's by that worker's latest status.
  claim before Worker.send(_, _, message) {
    if message is :status(status) { event == :heartbeat(status.job_time) }
  }

  claim every id in 0..@plan.workers {
    @peers.told_time(id) == match event {
      :received(from, _, :status(status)) if from == id => some(status.job_time)
      else => (old @peers).told_time(id)
    }
  }

  // It never goes back a stage, and joins any later one that it hears of.
  spec known = match event {
    :received(_, told, _) if told.stage.number > (old self).stage().number =>
      (told.stage.number, told.placement)
    else => ((old self).stage().number, (old self).placement())
  }

  claim @stage().number >= known.0

  // A keeper places the copies when it opens a stage, and at each heartbeat. Anyone else only takes
  // a placement as it's told.
  claim if @stage().number > known.0 {
    @peers.keeper() == @id
      and @is_placed_fairly()
      and @placement().hosts.size == @ledger().experiment.copies
  } else {
    match event {
      :heartbeat(_) if @peers.keeper() == @id and @peers.knows_speeds() =>
        @is_placed_fairly() and @placement().hosts.size == known.1.hosts.size
      :received(_, told, :status(status))
        if told.stage.number == known.0 and status.placement.supersedes(known.1) =>
          @placement() == status.placement
      else => @placement() == known.1
    }
  }

  match event {
    :heartbeat(job_time) => @beat(job_time)
    :finished(job) => @finish(job)
    :received(from, opening, message) => @receive(from, opening, message)
  }

  if @has_ended_trial() { @open_next_stage() }
  if not @is_busy and @next_job() is some(job) {
    @is_busy = true
    @actions.push(:begin(job))
  }

  replace(edit @actions, [])
}

fn Worker.receive(edit self, from: WorkerId, opening: Frozen<Opening>, message: Message) {
  @peers.hear(from)
  if message is :status(status) { @peers.update(from, status) }

  // A message from an earlier stage only tells that its sender is up, and how fast it is.
  if opening.stage.number < @stage().number { return }
  if opening.stage.number > @stage().number { @join(opening) }

  match message {
    :offer(offer) => @consider(offer)
    :outcome(outcome) => @collect(outcome)
    :rounds(rounds) => @record(rounds)
    :status(status) => @adopt(status.placement)
    :want_rounds(first) => if first < @open_round() {
      @send(from, :rounds(copy @ledger().rounds[first..]))
    }
    :grid(replica) => @keep(replica)
    :want_grid(id) => @hand_over(from, id)
    :ping => @send(from, :pong)
    :pong | :opened => {}
  }
}

fn Worker.beat(edit self, job_time: JobTime) {
  @peers.beat()
  @age_handovers()
  if @peers.keeper() == @id { @rebalance() }

  @send_status(job_time)
  @ask_for_rounds()
  @ask_for_grids()
  @repeat_or_hold_off()
}

fn Worker.send_status(edit self, job_time: JobTime) {
  status = Message.status(Frozen.of(Status {
    stage: @stage().number,
    open_round: @open_round(),
    job_time,
    has_backlog: @has_backlog(job_time),
    placement: @placement(),
    grid_rounds: @current.holdings.grid_rounds,
  }))

  @send(@id, status)
  @broadcast(status)
}

// A worker talks to itself by messages too, so a partner on the same worker is no special case.
fn Worker.send(edit self, to: WorkerId, take message: Message) {
  @actions.push(:send(to, @current.opening, message))
}

fn Worker.broadcast(edit self, message: Message) {
  // A worker that was left out would take this one for down.
  claim every other in 0..@plan.workers {
    if other != @id {
      @actions.any(action => action is :send(to, _, _) and to == other)
    }
  }

  for to in 0..@plan.workers {
    if to != @id { @send(to, message) }
  }
}
