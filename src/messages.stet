// What workers say to each other. Any message may be lost, repeated or overtaken.
import ./ledger { Round }
import ./replica { Offer, Outcome }

pub type WorkerId = Size

// What a worker tells the others at each heartbeat.
pub data Status { open_round: Size }

pub type Message =
  | offer(Offer)                 // to the host of the partner copy
  | outcome(Outcome)             // to the keeper
  | rounds(List<Frozen<Round>>)  // completed rounds, in order
  | status(Frozen<Status>)
  | want_rounds(first: Size)
