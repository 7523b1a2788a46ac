// What workers say to each other. Any message may be lost, repeated or overtaken.
import ./ledger { Round }
import ./placement { JobTime, Placement, WorkerId }
import ./replica { Offer, Outcome }

// What a worker tells the others at each heartbeat.
pub data Status { open_round: Size, job_time: JobTime, placement: Placement }

pub type Message =
  | offer(Offer)                 // to the host of the partner copy
  | outcome(Outcome)             // to the keeper
  | rounds(List<Frozen<Round>>)  // completed rounds, in order
  | status(Frozen<Status>)
  | want_rounds(first: Size)
