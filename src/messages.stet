// What workers say to each other. Any message may be lost, repeated or overtaken.
import ./experiment { CopyId }
import ./ledger { Round }
import ./placement { JobTime, Placement, WorkerId }
import ./replica { Offer, Outcome, Replica }
import ./stage { Stage }

// A stage, and where its copies were placed when it began. Every message travels with its sender's
// opening, so any one of them is enough to bring a worker that's behind into that stage.
pub data Opening { stage: Stage, placement: Placement }

// What a worker tells the others at each heartbeat.
pub data Status {
  stage: Size,  // by its number
  open_round: Size,
  job_time: JobTime,
  has_backlog: Bool,  // Its sweeps will keep its open round from ending for some time yet.
  placement: Placement,
  grid_rounds: List<Size>,  // how far its grid of each copy has got, or 0 if it has none
}

pub type Message =
  | offer(Offer)                 // to the host of the partner copy
  | outcome(Frozen<Outcome>)     // to the keeper
  | rounds(List<Frozen<Round>>)  // completed rounds, in order
  | status(Frozen<Status>)
  | want_rounds(first: Size)
  | grid(Frozen<Replica>)  // as a backup, or for a new host
  | want_grid(CopyId)
  | ping  // to a worker whose heartbeat is overdue
  | pong
  | opened  // from the keeper, so that the others hear of a new stage at once
