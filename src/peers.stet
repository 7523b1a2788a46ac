// What one worker knows of all the workers, from their heartbeats.
//
// It can be wrong about who's up. That wastes work and may overfill slots, but changes no result.
import ./messages { Status }
import ./placement {
  Candidate, JobTime, Slots, WorkerId, copies_on, has_room, is_in_order, keeps_to_slots,
}

// How many heartbeats a worker may miss before it's taken for down.
const patience = 5

type Peer { silent_beats: Size = 0, status: Frozen<Status>? = none }

pub type Peers { pub readonly own_id: WorkerId, peers: List<Peer> }

pub fn Peers.new(own_id: WorkerId, count: Size) -> Peers {
  Peers { own_id, peers: List.filled(count, Peer {}) }
}

// The terms of rule 5 in NOTES.md, which `Worker.handle` claims.
pub spec fn Peers.count(self) -> Int { @peers.size }
pub spec fn Peers.silence(self, id: WorkerId) -> Int { @peers.get(id)?.silent_beats else 0 }
pub spec fn Peers.told_time(self, id: WorkerId) -> JobTime? { @peers.get(id)?.status?.job_time }

pub spec fn Peers.is_taken_for_up(self, id: WorkerId) -> Bool {
  id < @peers.size and (id == @own_id or @silence(id) <= 5)
}

pub spec fn Peers.knows_speeds(self) -> Bool {
  every id in 0..@peers.size {
    if @is_taken_for_up(id) { @told_time(id) is not none }
  }
}

// Only those that seem to be up have copies. None with room would finish one more sooner than
// another finishes what it has, and a slower one never has more than a faster one. None goes beyond
// its slots until all are full, and then they share the rest evenly.
pub spec fn Peers.is_fair(self, hosts: [WorkerId], slots: Slots?) -> Bool {
  (every host in hosts { @is_taken_for_up(host) }) and every a in 0..@peers.size {
    every b in 0..@peers.size {
      if @is_taken_for_up(a) and @is_taken_for_up(b) { @is_fair_between(hosts, slots, a, b) }
    }
  }
}

spec fn Peers.is_fair_between(
  self,
  hosts: [WorkerId],
  slots: Slots?,
  a: WorkerId,
  b: WorkerId,
) -> Bool {
  time_a = @told_time(a) else return false
  time_b = @told_time(b) else return false
  on_a = copies_on(hosts, a)
  on_b = copies_on(hosts, b)
  (not has_room(on_b, slots) or on_a * time_a <= (on_b + 1) * time_b)
    and (time_a <= time_b or on_a <= on_b)
    and keeps_to_slots(on_a, on_b, slots)
}

pub fn Peers.beat(edit self) {
  for edit peer in @peers { peer.silent_beats += 1 }
}

pub fn Peers.hear(edit self, from: WorkerId) { @peers[from].silent_beats = 0 }

pub fn Peers.update(edit self, from: WorkerId, status: Frozen<Status>) {
  @peers[from].status = status
}

pub fn Peers.silent_beats(self, id: WorkerId) -> Size { @peers[id].silent_beats }

pub fn Peers.seems_up(self, id: WorkerId) -> Bool { id == @own_id or @silent_beats(id) <= patience }

// The lowest-numbered worker that seems to be up.
pub fn Peers.keeper(self) -> WorkerId {
  claim if @own_id < @peers.size { @is_taken_for_up(result) }
  claim every id in 0..result { not @is_taken_for_up(id) }

  for id in 0..@own_id {
    if @seems_up(id) { return id }
  }

  @own_id
}

// The next worker round the ring that seems to be up.
pub fn Peers.neighbor(self) -> WorkerId? {
  for step in 1..@peers.size {
    id = (@own_id + step) % @peers.size
    if @seems_up(id) { return id }
  }

  none
}

// The workers that seem to be up, or none until they have all told their speeds.
pub fn Peers.candidates(self) -> List<Candidate>? {
  claim (result is not none) == @knows_speeds()

  // Nobody else is there, and each has the speed that it told itself.
  claim if result is some(found) {
    every worker in found {
      @is_taken_for_up(worker.id) and @told_time(worker.id) == worker.job_time
    }
  }

  // Nobody is there twice, or left out.
  claim if result is some(found) { is_in_order(found) }
  claim if result is some(found) {
    every id in 0..@peers.size {
      if @is_taken_for_up(id) { found.any(worker => worker.id == id) }
    }
  }

  var candidates = List<Candidate>()
  for id, peer in @peers {
    if @seems_up(id) {
      candidates.push(Candidate { id, job_time: (try peer.status).job_time })
    }
  }

  candidates
}

// What a worker last told, if it seems to be up and was then in this stage.
fn Peers.status_in(self, stage: Size, id: WorkerId) -> read Status? {
  status = try @peers[id].status
  if @seems_up(id) and status.stage == stage { status.value } else { none }
}

// Whether something is true of any worker in a stage that seems to be up.
pub fn Peers.any_status(self, stage: Size, is_true: fn(Status) -> Bool) -> Bool {
  for id in 0..@peers.size {
    if @status_in(stage, id) is some(status) and is_true(status) { return true }
  }

  false
}

// Finds the worker that has got furthest in a stage by some measure, if that's further than `own`.
pub fn Peers.furthest_past(self, stage: Size, own: Int, progress: fn(Status) -> Int) -> WorkerId? {
  var best = own, found: WorkerId? = none
  for id in 0..@peers.size {
    if @status_in(stage, id) is some(status) and progress(status) > best {
      best = progress(status)
      found = id
    }
  }

  found
}
