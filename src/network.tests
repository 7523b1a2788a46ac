import ./replica { Replica }
import ./samples { small_experiment }

// The delays of each of `count` messages from worker 0 to worker 1.
fn Network.carry_many(edit self, count: Int) -> List<List<Duration>> {
  var fates = List<List<Duration>>()
  for _ in 0..count { fates.push(@carry(0s, 0, 1, :want_grid(0))) }
  fates
}

fn fates(conditions: Conditions, count: Int) -> List<List<Duration>> {
  var network = Network.new(conditions)
  network.carry_many(count)
}

test "messages are lost and duplicated as often as was asked" {
  var network = Network.new(Conditions { loss: 20, duplicates: 50 })
  arrivals = network.carry_many(10_000)
  lost = arrivals.count(delays => delays.size == 0)
  duplicated = arrivals.count(delays => delays.size == 2)

  // These are four standard deviations from 2,000, and from half of the other 8,000.
  expect 1840 <= lost <= 2160 and 3800 <= duplicated <= 4200
  expect network.traffic == Traffic { sent: 10_000, lost, duplicated, grids: 0 }
}

test "a hundred percent means every message" {
  expect fates(Conditions { loss: 100 }, 2000).all(delays => delays.size == 0)
  expect fates(Conditions { duplicates: 100 }, 2000).all(delays => delays.size == 2)
}

test "each arrival takes its own time, from one to two latencies" {
  arrivals = fates(Conditions { latency: 10us, duplicates: 100 }, 500)
  for which in 0..2 {
    expect Set.of(arrivals.map(delays => delays[which].micros())).keys().sorted()
      == List.filled_by(11, extra => 10 + extra)
  }

  expect arrivals.any(delays => delays[1] < delays[0])
}

test "the network's seed decides what happens to each message" (seed: u64) {
  conditions = Conditions { seed, loss: 30, duplicates: 30 }
  expect fates(conditions, 50) == fates(conditions, 50)
  expect fates(conditions, 50) != fates(Conditions { ..conditions, seed: seed +% 1 }, 50)
}

test "what a worker sends itself arrives once and at once, on any network" (
  conditions: Conditions,
) {
  var network = Network.new(conditions)
  expect network.carry(1ms, 0, 0, :want_grid(0)) == [0s] and network.traffic == Traffic {}
}

test "a grid takes a microsecond longer for each 100 spins" {
  replica = Replica.new(Experiment { ..small_experiment(), side: 50 }, 0)
  var network = Network.new(Conditions { latency: 0s })
  expect network.carry(0s, 0, 1, :grid(Frozen.of(replica))) == [25us]
  expect network.traffic == Traffic { sent: 1, grids: 1 }
}

fn arrives_despite_cuts(now: Duration, from: WorkerId, to: WorkerId) -> Bool {
  cuts: List<Outage> = [
    Outage { workers: [0, 1], from: 1ms, until: 2ms },
    Outage { workers: [3], from: 5ms },
  ]

  var network = Network.new(Conditions { cuts })
  not network.carry(now, from, to, :want_grid(0)).is_empty()
}

test arrives_despite_cuts {
  999us, 0, 2  => true
  1ms, 0, 2    => false
  1ms, 2, 1    => false
  1ms, 0, 1    => true
  1ms, 2, 3    => true
  1999us, 0, 2 => false
  2ms, 0, 2    => true
  5ms, 3, 0    => false
  1000h, 0, 3  => false
  1000h, 0, 2  => true
}

fn heartbeat(latency: Latency) -> Duration { Conditions { latency }.heartbeat() }

test heartbeat {
  0s    => 2ms
  200us => 2ms
  201us => 2010us
  1s    => 10s
}
