// What workers say to each other.
import ./ledger { Round }
import ./replica { Offer, Outcome }

pub type WorkerId = Size

pub type Message =
  | offer(Offer)                 // to the host of the partner copy
  | outcome(Outcome)             // to the keeper
  | rounds(List<Frozen<Round>>)  // completed rounds, in order
