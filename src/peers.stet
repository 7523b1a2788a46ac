// What one worker knows of all the workers, from their heartbeats.
//
// It can be wrong about who's up. That wastes work, and does no other harm.
import ./messages { Status }
import ./placement { Candidate, WorkerId }

// How many heartbeats a worker may miss before it's taken for down.
const patience = 5

type Peer { silent_beats: Size = 0, status: Frozen<Status>? = none }

pub type Peers { own_id: WorkerId, peers: List<Peer> }

pub fn Peers.new(own_id: WorkerId, count: Size) -> Peers {
  Peers { own_id, peers: List.filled(count, Peer {}) }
}

pub fn Peers.beat(edit self) {
  for edit peer in @peers { peer.silent_beats += 1 }
}

pub fn Peers.hear(edit self, from: WorkerId) { @peers[from].silent_beats = 0 }

pub fn Peers.update(edit self, from: WorkerId, status: Frozen<Status>) {
  @peers[from].status = status
}

fn Peers.seems_up(self, id: WorkerId) -> Bool {
  id == @own_id or @peers[id].silent_beats <= patience
}

// The lowest-numbered worker that seems to be up.
pub fn Peers.keeper(self) -> WorkerId {
  for id in 0..@own_id {
    if @seems_up(id) { return id }
  }

  @own_id
}

// The next worker round the ring that seems to be up.
pub fn Peers.neighbor(self) -> WorkerId? {
  for step in 1..@peers.size {
    id = (@own_id + step) % @peers.size
    if @seems_up(id) { return id }
  }

  none
}

// The workers that seem to be up, or none until they have all told their speeds.
pub fn Peers.candidates(self) -> List<Candidate>? {
  var candidates = List<Candidate>()
  for id, peer in @peers {
    if @seems_up(id) {
      candidates.push(Candidate { id, job_time: (try peer.status).job_time })
    }
  }

  candidates
}

// Finds the worker that has got furthest by some measure, if that's further than `own`.
pub fn Peers.furthest_past(self, own: Int, progress: fn(Status) -> Int) -> WorkerId? {
  var best = own, found: WorkerId? = none
  for id, peer in @peers {
    if @seems_up(id) and peer.status is some(status) and progress(status) > best {
      best = progress(status)
      found = id
    }
  }

  found
}
