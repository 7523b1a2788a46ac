// What one worker knows of all the workers, from their heartbeats.
import ./messages { Status }
import ./placement { Candidate, WorkerId }

type Peer { status: Frozen<Status>? = none }

pub type Peers { peers: List<Peer> }

pub fn Peers.new(count: Size) -> Peers { Peers { peers: List.filled(count, Peer {}) } }

pub fn Peers.hear(edit self, from: WorkerId, status: Frozen<Status>) {
  @peers[from].status = status
}

// Returns none until every worker has told its speed.
pub fn Peers.candidates(self) -> List<Candidate>? {
  var candidates = List<Candidate>()
  for id, peer in @peers {
    candidates.push(Candidate { id, job_time: (try peer.status).job_time })
  }

  candidates
}

// Finds the worker that has got furthest by some measure, if that's further than `own`.
pub fn Peers.furthest_past(self, own: Int, progress: fn(Status) -> Int) -> WorkerId? {
  var best = own, found: WorkerId? = none
  for id, peer in @peers {
    if peer.status is some(status) and progress(status) > best {
      best = progress(status)
      found = id
    }
  }

  found
}
