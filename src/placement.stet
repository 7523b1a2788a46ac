// Which worker hosts which copy. The rule for placing them is `rebalanced`, and the argument that
// it ends is in placement_proofs.stet.
part placement_proofs

pub type WorkerId = Size

// How many microseconds a worker takes to sweep one copy for one round.
pub type JobTime = Int where it >= 1

// How many copies each worker has room for.
pub type Slots = Int where 1 <= it <= 1_000_000

// A worker that seems to be up.
pub data Candidate { id: WorkerId, job_time: JobTime }

pub data Placement {
  version: Size,
  hosts: List<WorkerId>,  // for each copy
}

// Nobody knows any speeds at the start, so the copies are dealt out like cards.
pub fn Placement.first(copies: Size, workers: Size) -> Placement {
  Placement { version: 0, hosts: List.filled_by(copies, id => id % workers) }
}

// Two keepers may each make the next version. Their hosts break the tie, so everyone picks the
// same.
pub fn Placement.supersedes(self, other: Placement) -> Bool {
  claim if @version > other.version { result }
  claim if @version < other.version { not result }

  if @version != other.version { @version > other.version } else { @hosts > other.hosts }
}

pub spec fn copies_on(hosts: [WorkerId], worker: WorkerId) -> Int {
  hosts.count(host => host == worker)
}

pub fn Placement.most_on_one_worker(self) -> Int {
  claim every worker: WorkerId { copies_on(@hosts, worker) <= result }
  claim result == 0 or any worker in @hosts { copies_on(@hosts, worker) == result }

  var counts = Map<WorkerId, Int>(), most = 0
  for at, worker in @hosts {
    invariant every id: WorkerId {
      (counts.get(id) else 0) == copies_on(@hosts[..at], id) and (counts.get(id) else 0) <= most
    }

    invariant most == 0 or any id in @hosts { (counts.get(id) else 0) == most }

    count = (counts.get(worker) else 0) + 1
    counts[worker] = count
    most = max(most, count)
  }

  most
}

pub spec fn has_room(copies: Int, slots: Slots?) -> Bool {
  if slots is some(limit) { copies < limit } else { true }
}

// A worker goes beyond its slots only if the other is full too, and has at most one copy fewer.
pub spec fn keeps_to_slots(own: Int, other: Int, slots: Slots?) -> Bool {
  limit = slots else return true
  own <= limit or (other >= limit and own <= other + 1)
}

// So no worker is there twice. One with two speeds could pass a copy to itself forever.
pub spec fn is_in_order(candidates: [Candidate]) -> Bool {
  every j in 0..candidates.size {
    every i in 0..j { candidates[i].id < candidates[j].id }
  }
}

// Gives each copy whose host is gone to the worker with room that would finish it soonest, and then
// relieves the most burdened worker for as long as that helps. Other copies stay, since grids are
// costly to move.
//
// Every copy needs a host for the run to finish. So if all are full, they share the rest evenly.
pub fn rebalanced(current: [WorkerId], candidates: [Candidate], slots: Slots?) -> List<WorkerId> {
  require not candidates.is_empty()
  proved require is_in_order(candidates)

  claim terminates
  claim result.size == current.size
  claim every host in result { candidates.any(worker => worker.id == host) }

  // Nobody with room would finish one more copy sooner than anybody finishes what they have.
  claim every a in candidates {
    every b in candidates {
      if has_room(copies_on(result, b.id), slots) {
        copies_on(result, a.id) * a.job_time <= (copies_on(result, b.id) + 1) * b.job_time
      }
    }
  }

  // A slower worker never has more copies than a faster one.
  claim every a in candidates {
    every b in candidates {
      if a.job_time > b.job_time { copies_on(result, a.id) <= copies_on(result, b.id) }
    }
  }

  // Nobody is overfull while another has room, and any extra copies are spread evenly.
  claim every a in candidates {
    every b in candidates {
      keeps_to_slots(copies_on(result, a.id), copies_on(result, b.id), slots)
    }
  }

  // If there are slots enough, nobody goes beyond them.
  claim if slots is some(limit) and current.size <= candidates.size * limit {
    every worker in candidates { copies_on(result, worker.id) <= limit }
  }

  var hosts = copy current
  for id in 0..hosts.size {
    if not candidates.any(worker => worker.id == hosts[id]) {
      hosts[id] = best_for_one_more(hosts, candidates, slots).id
    }
  }

  loop {
    decreases (crowding(hosts, candidates, slots), total_wait(hosts, candidates))

    giver = candidates.max_by(worker => burden(hosts, worker, 0, slots)) else panic("there's one")
    taker = best_for_one_more(hosts, candidates, slots)

    // So if the taker can't relieve the giver, nobody can.
    prove every b in candidates { burden(hosts, taker, 1, slots) <= burden(hosts, b, 1, slots) }
    if burden(hosts, giver, 0, slots) <= burden(hosts, taker, 1, slots) {
      proof full_workers_need_copies(hosts, candidates, giver, slots)
      return hosts
    }

    id = hosts.find(giver.id) else panic("the most burdened has a copy")
    spec before = hosts
    hosts[id] = taker.id
    proof move_changes_totals(before, hosts, id, giver, taker, candidates, slots)
  }
}

fn best_for_one_more(hosts: [WorkerId], candidates: [Candidate], slots: Slots?) -> Candidate {
  candidates.min_by(worker => burden(hosts, worker, 1, slots)) else panic("there's one")
}

// With `extra` more copies, how many a worker has beyond its slots, and when it finishes them all.
// These are compared in that order, so no speed makes up for a lack of room.
fn burden(hosts: [WorkerId], worker: Candidate, extra: u8, slots: Slots?) -> (Int, i128) {
  claim result.0 == excess(copies_on(hosts, worker.id) + extra, slots)
  claim result.1 == (copies_on(hosts, worker.id) + extra) * worker.job_time

  copies = hosts.count(host => host == worker.id) + extra
  beyond = if slots is some(limit) { max(copies - limit, 0) } else { 0 }
  (beyond, i128(copies) * worker.job_time)
}

// How many of a worker's copies are beyond its slots.
spec fn excess(copies: Int, slots: Slots?) -> Int {
  if slots is some(limit) { max(copies - limit, 0) } else { 0 }
}
