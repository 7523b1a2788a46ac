// Runs workers on simulated machines, joined by the simulated network.
import ./incidents { Outage, Speed, SpeedChange }
import ./ledger { Ledger }
import ./messages { Message, Opening }
import ./network { Conditions, Network, Timing, Traffic }
import ./placement { JobTime, Placement, WorkerId }
import ./stage { Stage }
import ./timeline { Timeline }
import ./worker { Event, Job, Plan, Trial, Worker }

const usual_speed = 10

// All that can change the running time. It may only name workers that the plan has.
pub data Scenario {
  network: Conditions = Conditions {},
  speed_changes: List<SpeedChange> = [],
  crashes: List<Outage> = [],
}

// Every worker crashed for good before the last round.
pub data NobodyLeft { log: List<LogEntry> }  // as far as the last crash

pub type News =
  | changed_speed(Speed)
  | crashed
  | restarted
  | cut_off
  | reconnected
  | placed(Placement)
  | ended(Trial)  // for the first time

pub data LogEntry { at: Duration, worker: WorkerId, news: News }

pub data Run {
  stage: Stage,    // the real run
  ledger: Ledger,  // of the first worker to finish it
  time: Duration,
  log: List<LogEntry>,
  jobs: List<Int>,  // done by each worker
  traffic: Traffic,
}

type Machine {
  worker: Worker?,    // none while it's down
  outages: Size = 0,  // They may overlap, and it's down until the last one ends.
  cuts: Size = 0,     // likewise
  speed: Speed = usual_speed,
  jobs: Int = 0,
}

type Happening =
  | heartbeat
  | job_ends(Job)
  | arrival(from: WorkerId, Frozen<Opening>, Message)
  | change_speed(Speed)
  | outage_begins
  | outage_ends
  | cut_begins
  | cut_ends

type Cluster {
  plan: Plan,
  timing: Timing,
  machines: List<Machine>,
  network: Network,
  timeline: Timeline<(WorkerId, Happening)>,
  log: List<LogEntry> = [],
  trials_ended: Size = 0,
}
  claim every machine in @machines {
    if machine.worker is some(worker) { worker.plan == @plan }
  }

pub fn run(plan: Plan, scenario: Scenario) -> Run {
  // With `ledger.ledgers_agree`, this says that the scenario has no effect on what's recorded.
  claim if succeeds {
    result.stage.given == plan.experiment
      and result.stage.fit == plan.fit
      and not result.stage.is_trial()
      and result.ledger.experiment == result.stage.experiment()
      and result.ledger.rounds.size == plan.rounds
  }

  var cluster = Cluster.new(plan, scenario)
  loop {
    (id, happening) = cluster.timeline.next() else fail cluster.nobody_left()
    cluster.apply(id, happening)
    if cluster.machines[id].worker is some(worker) and worker.is_done() {
      return cluster.summary(worker.stage(), worker.ledger())
    }
  }
}

fn Cluster.new(plan: Plan, scenario: Scenario) -> Cluster {
  claim result.network.conditions == scenario.network

  var timeline = Timeline.new<(WorkerId, Happening)>()
  for change in scenario.speed_changes {
    timeline.add(change.at, (change.worker, :change_speed(change.speed)))
  }

  for crash in scenario.crashes {
    for id in crash.workers {
      timeline.add(crash.from, (id, :outage_begins))
      if crash.until is some(end) { timeline.add(end, (id, :outage_ends)) }
    }
  }

  // The network makes the cuts itself. These only put them in the log.
  for cut in scenario.network.cuts {
    // A cut that names every worker separates nobody.
    if Set.of(cut.workers).size == plan.workers { continue }
    for id in cut.workers {
      timeline.add(cut.from, (id, :cut_begins))
      if cut.until is some(end) { timeline.add(end, (id, :cut_ends)) }
    }
  }

  for id in 0..plan.workers { timeline.add(0s, (id, :heartbeat)) }

  timing = scenario.network.timing(plan.experiment)
  machines = List.filled_by(plan.workers, id => Machine { worker: Worker.new(id, plan, timing) })
  Cluster { plan, timing, machines, network: Network.new(scenario.network), timeline }
}

fn Cluster.apply(edit self, id: WorkerId, happening: Happening) {
  // A worker is told the speed of its own machine, and who really sent a message.
  claim before Cluster.deliver(_, to, event) {
    to == id and match event {
      :heartbeat(time) => time == (old self).job_time(id)
      :finished(job) => happening == :job_ends(job)
      :received(from, _, _) => happening is :arrival(sender, _, _) and from == sender
    }
  }

  match happening {
    :heartbeat => {
      @timeline.add(@timing.heartbeat, (id, :heartbeat))
      @deliver(id, :heartbeat(@job_time(id)))
    }
    :job_ends(job) => {
      @machines[id].jobs += 1
      @deliver(id, :finished(job))
    }
    :arrival(from, opening, message) => @deliver(id, :received(from, opening, message))
    :change_speed(speed) => {
      @machines[id].speed = speed
      @note(id, :changed_speed(speed))
    }
    :outage_begins => {
      @machines[id].outages += 1
      if @machines[id].outages == 1 { @crash(id) }
    }
    :outage_ends => {
      @machines[id].outages -= 1
      if @machines[id].outages == 0 { @restart(id) }
    }
    :cut_begins => {
      @machines[id].cuts += 1
      if @machines[id].cuts == 1 { @note(id, :cut_off) }
    }
    :cut_ends => {
      @machines[id].cuts -= 1
      if @machines[id].cuts == 0 { @note(id, :reconnected) }
    }
  }
}

// The job in hand is lost with everything else. Messages that are on their way stay so.
fn Cluster.crash(edit self, id: WorkerId) {
  @machines[id].worker = none
  @timeline.cancel(((target, due)) => target == id and due is :heartbeat | :job_ends(_))
  @note(id, :crashed)
}

fn Cluster.restart(edit self, id: WorkerId) {
  @machines[id].worker = Worker.new(id, @plan, @timing)
  @timeline.add(0s, (id, :heartbeat))
  @note(id, :restarted)
}

fn Cluster.deliver(edit self, id: WorkerId, event: Event) {
  claim before Timeline<(WorkerId, Happening)>.add(_, _, due) {
    if due.1 is :arrival(from, _, _) { from == id }
  }

  // Or a message could get across a cut.
  claim before Network.carry(_, now, from, _, _) { now == (old @timeline).now and from == id }

  edit worker = @machines[id].worker else return
  for action in worker.handle(event) {
    match action {
      :send(to, opening, message) => for delay in @network.carry(@timeline.now, id, to, message) {
        @timeline.add(delay, (to, :arrival(id, opening, message)))
      }
      :begin(job) => @timeline.add(@job_time(id) * 1us, (id, :job_ends(job)))
      :log(placement) => @note(id, :placed(placement))
      :ended(trial) => if trial.number > @trials_ended {
        @trials_ended = trial.number
        @note(id, :ended(trial))
      }
    }
  }
}

fn Cluster.job_time(self, id: WorkerId) -> JobTime {
  @plan.experiment.updates_per_round().ceil_div(@machines[id].speed)
}

fn Cluster.note(edit self, worker: WorkerId, take news: News) {
  @log.push(LogEntry { at: @timeline.now, worker, news })
}

fn Cluster.summary(self, stage: Stage, ledger: Ledger) -> Run {
  Run {
    stage,
    ledger,
    time: @timeline.now,
    log: @log,
    jobs: @machines.map(machine => machine.jobs),
    traffic: @network.traffic,
  }
}

// The run ended with the last crash, though later incidents have since been logged.
fn Cluster.nobody_left(self) -> NobodyLeft {
  last = @log.find_last_where(entry => entry.news is :crashed)
    else panic("a worker that's up always has a heartbeat to come")

  NobodyLeft { log: copy @log[..=last] }
}
