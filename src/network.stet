// The simulated network, which decides whether a message arrives, how often and when.
import random
import ./experiment { Experiment }
import ./incidents { Outage }
import ./messages { Message }
import ./placement { WorkerId }

// A grid takes a microsecond longer than other messages for each so many spins.
const spins_per_microsecond = 100

pub type Latency = Duration where it >= 0s
pub type Percent = Int where 0 <= it <= 100

pub data Conditions {
  seed: u64 = 1,
  latency: Latency = 100us,  // A message takes from one to two times this, so some overtake others.
  loss: Percent = 0,
  duplicates: Percent = 0,
  cuts: List<Outage> = [],  // Each one's workers can reach each other, but not the rest.
}

// Several round trips, so that an answer can come before its question is repeated.
pub fn Conditions.heartbeat(self) -> Duration { max(2ms, @latency * 10) }

// All that a worker knows of the network, so that it can tell a slow answer from a lost one.
pub data Timing {
  heartbeat: Duration,
  grid_round_trip: Duration,  // the longest that a grid and then an answer to it can take
}

pub fn Conditions.timing(self, experiment: Experiment) -> Timing {
  Timing { heartbeat: @heartbeat(), grid_round_trip: @latency * 4 + grid_delay(experiment) }
}

fn grid_delay(experiment: Experiment) -> Duration {
  experiment.spins() / spins_per_microsecond * 1us
}

spec fn Conditions.separates(self, now: Duration, a: WorkerId, b: WorkerId) -> Bool {
  any cut in @cuts {
    cut.workers.has(a) != cut.workers.has(b)
      and now >= cut.from
      and not (cut.until is some(end) and now >= end)
  }
}

pub data Traffic { sent: Int = 0, lost: Int = 0, duplicated: Int = 0, grids: Int = 0 }

pub type Network {
  pub readonly conditions: Conditions,
  rng: random.Rng,
  pub readonly traffic: Traffic,
}

pub fn Network.new(conditions: Conditions) -> Network {
  Network { conditions, rng: random.new(conditions.seed), traffic: Traffic {} }
}

// Returns the delay of each arrival of one message. What a worker sends itself is never lost.
pub fn Network.carry(
  edit self,
  now: Duration,
  from: WorkerId,
  to: WorkerId,
  message: Message,
) -> List<Duration> {
  claim identical(@conditions, old @conditions)

  // The traffic counts what really happens.
  claim @traffic.sent == (old @traffic).sent + Int(from != to)
  claim @traffic.lost == (old @traffic).lost + Int(result.size == 0)
  claim @traffic.duplicated == (old @traffic).duplicated + Int(result.size == 2)
  claim result.size <= 2

  // No message crosses a cut, and a network with no faults delivers each one once.
  claim if @conditions.separates(now, from, to) {
    result.is_empty()
  } else {
    (@conditions.loss > 0 or result.size >= 1) and (@conditions.duplicates > 0 or result.size <= 1)
  }

  if from == to { return [0s] }

  @traffic.sent += 1
  if message is :grid(_) { @traffic.grids += 1 }
  if @is_cut(now, from, to) or @happens(@conditions.loss) {
    @traffic.lost += 1
    return []
  }

  if not @happens(@conditions.duplicates) { return [@delay(message)] }
  @traffic.duplicated += 1
  [@delay(message), @delay(message)]
}

fn Network.is_cut(self, now: Duration, from: WorkerId, to: WorkerId) -> Bool {
  @conditions.cuts.any(cut => cut.is_on(now) and cut.workers.has(from) != cut.workers.has(to))
}

fn Network.happens(edit self, chance: Percent) -> Bool { @rng.below(100) < chance }

fn Network.delay(edit self, message: Message) -> Duration {
  travel = @conditions.latency + @rng.between(0, @conditions.latency.micros()) * 1us
  :grid(replica) = message else return travel
  travel + grid_delay(replica.experiment)
}
