// Runs workers on simulated machines, joined by the simulated network.
import ./incidents { Speed, SpeedChange }
import ./ledger { Ledger }
import ./network { Conditions, Network, Traffic }
import ./placement { JobTime, Placement, WorkerId }
import ./timeline { Timeline }
import ./worker { Event, Plan, Worker }

const usual_speed = 10

// All that can change the running time.
pub data Scenario { network: Conditions = Conditions {}, speed_changes: List<SpeedChange> = [] }

pub type News = changed_speed(Speed) | placed(Placement)
pub data LogEntry { at: Duration, worker: WorkerId, news: News }

pub data Run {
  ledger: Ledger,  // of the first worker to finish
  time: Duration,
  log: List<LogEntry>,
  jobs: List<Int>,  // done by each worker
  traffic: Traffic,
}

type Machine { worker: Worker, speed: Speed = usual_speed, jobs: Int = 0 }
type Happening = heartbeat | event(Event) | change_speed(Speed)

type Cluster {
  plan: Plan,
  heartbeat: Duration,
  machines: List<Machine>,
  network: Network,
  timeline: Timeline<(WorkerId, Happening)>,
  log: List<LogEntry> = [],
}

pub fn run(plan: Plan, scenario: Scenario) -> Run {
  var cluster = Cluster.new(plan, scenario)
  loop {
    (id, happening) = cluster.timeline.next() else panic("there's always another heartbeat")
    cluster.apply(id, happening)
    worker = cluster.machines[id].worker
    if worker.is_done() { return cluster.summary(worker.ledger) }
  }
}

fn Cluster.new(plan: Plan, scenario: Scenario) -> Cluster {
  var timeline = Timeline.new<(WorkerId, Happening)>()
  for change in scenario.speed_changes {
    timeline.add(change.at, (change.worker, :change_speed(change.speed)))
  }

  for id in 0..plan.workers { timeline.add(0s, (id, :heartbeat)) }

  machines = List.filled_by(plan.workers, id => Machine { worker: Worker.new(id, plan) })
  heartbeat = scenario.network.heartbeat()
  Cluster { plan, heartbeat, machines, network: Network.new(scenario.network), timeline }
}

fn Cluster.apply(edit self, id: WorkerId, happening: Happening) {
  match happening {
    :heartbeat => {
      @timeline.add(@heartbeat, (id, :heartbeat))
      @deliver(id, :heartbeat(@job_time(id)))
    }
    :event(event) => {
      if event is :finished(_) { @machines[id].jobs += 1 }
      @deliver(id, event)
    }
    :change_speed(speed) => {
      @machines[id].speed = speed
      @note(id, :changed_speed(speed))
    }
  }
}

fn Cluster.deliver(edit self, id: WorkerId, event: Event) {
  for action in @machines[id].worker.handle(event) {
    match action {
      :send(to, message) => for delay in @network.carry(id, to) {
        @timeline.add(delay, (to, :event(:received(id, message))))
      }
      :begin(job) => @timeline.add(@job_time(id) * 1us, (id, :event(:finished(job))))
      :log(placement) => @note(id, :placed(placement))
    }
  }
}

fn Cluster.job_time(self, id: WorkerId) -> JobTime {
  @plan.experiment.updates_per_round().ceil_div(@machines[id].speed)
}

fn Cluster.note(edit self, worker: WorkerId, take news: News) {
  @log.push(LogEntry { at: @timeline.now, worker, news })
}

fn Cluster.summary(self, ledger: Ledger) -> Run {
  Run {
    ledger,
    time: @timeline.now,
    log: @log,
    jobs: @machines.map(machine => machine.jobs),
    traffic: @network.traffic,
  }
}
