// The simulated network, which decides when a message arrives.
import random
import ./messages { WorkerId }

pub type Latency = Duration where it >= 0s

pub data Conditions {
  seed: u64 = 1,
  latency: Latency = 100us,  // A message takes from one to two times this, so some overtake others.
}

pub type Network { conditions: Conditions, rng: random.Rng, pub readonly sent: Int = 0 }

pub fn Network.new(conditions: Conditions) -> Network {
  Network { conditions, rng: random.new(conditions.seed) }
}

// Returns how long the message takes to arrive.
pub fn Network.carry(edit self, from: WorkerId, to: WorkerId) -> Duration {
  if from == to { return 0s }
  @sent += 1
  @conditions.latency + @rng.between(0, @conditions.latency.micros()) * 1us
}
