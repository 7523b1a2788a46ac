// Runs workers on simulated machines, joined by the simulated network.
import ./ledger { Ledger }
import ./messages { WorkerId }
import ./network { Conditions, Network, Traffic }
import ./timeline { Timeline }
import ./worker { Event, Plan, Worker }

// Spin updates in a microsecond.
const speed = 10

// All that can change the running time.
pub data Scenario { network: Conditions = Conditions {} }

pub data Run {
  ledger: Ledger,  // of the first worker to finish
  time: Duration,
  jobs: List<Int>,  // done by each worker
  traffic: Traffic,
}

type Machine { worker: Worker, jobs: Int = 0 }
type Happening = event(WorkerId, Event)

type Cluster {
  plan: Plan,
  heartbeat: Duration,
  machines: List<Machine>,
  network: Network,
  timeline: Timeline<Happening>,
}

pub fn run(plan: Plan, scenario: Scenario) -> Run {
  var cluster = Cluster.new(plan, scenario)
  loop {
    happening = cluster.timeline.next() else panic("there's always another heartbeat")
    id = cluster.apply(happening)
    worker = cluster.machines[id].worker
    if worker.is_done() { return cluster.summary(worker.ledger) }
  }
}

fn Cluster.new(plan: Plan, scenario: Scenario) -> Cluster {
  var timeline = Timeline.new<Happening>()
  for id in 0..plan.workers { timeline.add(0s, :event(id, :heartbeat)) }

  machines = List.filled_by(plan.workers, id => Machine { worker: Worker.new(id, plan) })
  heartbeat = scenario.network.heartbeat()
  Cluster { plan, heartbeat, machines, network: Network.new(scenario.network), timeline }
}

// Returns the worker that it happened to.
fn Cluster.apply(edit self, happening: Happening) -> WorkerId {
  :event(id, event) = happening
  if event is :heartbeat { @timeline.add(@heartbeat, :event(id, :heartbeat)) }
  if event is :finished(_) { @machines[id].jobs += 1 }
  @deliver(id, event)
  id
}

fn Cluster.deliver(edit self, id: WorkerId, event: Event) {
  for action in @machines[id].worker.handle(event) {
    match action {
      :send(to, message) => for delay in @network.carry(id, to) {
        @timeline.add(delay, :event(to, :received(id, message)))
      }
      :begin(job) => {
        length = @plan.experiment.updates_per_round().ceil_div(speed) * 1us
        @timeline.add(length, :event(id, :finished(job)))
      }
    }
  }
}

fn Cluster.summary(self, ledger: Ledger) -> Run {
  Run {
    ledger,
    time: @timeline.now,
    jobs: @machines.map(machine => machine.jobs),
    traffic: @network.traffic,
  }
}
