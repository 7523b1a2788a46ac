// Why `rebalanced` always ends, and why it keeps to the slots if there are enough.
//
// It ends because each move makes `crowding` smaller, or else leaves that as it was and makes
// `total_wait` smaller. Neither can go below 0.
part of placement

// Twice the sum of how far each copy is beyond its host's slots.
spec fn crowding(hosts: [WorkerId], candidates: [Candidate], slots: Slots?) -> Int {
  claim result >= 0

  last = candidates.last() else return 0
  crowding(hosts, candidates[..candidates.size - 1], slots)
    + twice_sum_to(excess(copies_on(hosts, last.id), slots))
}

// Twice the sum of the times at which the copies are finished.
spec fn total_wait(hosts: [WorkerId], candidates: [Candidate]) -> Int {
  claim result >= 0

  last = candidates.last() else return 0
  total_wait(hosts, candidates[..candidates.size - 1])
    + twice_sum_to(copies_on(hosts, last.id)) * last.job_time
}

// Twice 1 + 2 + … + count, which adds up the places in a queue of that length. It's doubled so that
// the proofs needn't divide.
spec fn twice_sum_to(count: Int) -> Int { count * (count + 1) }

// A move takes away the giver's last burden, and adds one to the taker's.
proof fn move_changes_totals(
  before: [WorkerId],
  after: [WorkerId],
  id: Int,
  giver: Candidate,
  taker: Candidate,
  candidates: [Candidate],
  slots: Slots?,
) {
  require is_in_order(candidates) and giver.id != taker.id
  require 0 <= id < before.size
    and before[id] == giver.id
    and after == before.with_item_at(id, taker.id)
  require every worker in candidates {
    (worker.id != giver.id or worker == giver) and (worker.id != taker.id or worker == taker)
  }

  spec on_giver = copies_on(before, giver.id)
  spec on_taker = copies_on(before, taker.id)
  claim total_wait(after, candidates)
    == total_wait(before, candidates)
      - (if candidates.has(giver) { 2 * on_giver * giver.job_time } else { 0 })
      + (if candidates.has(taker) { 2 * (on_taker + 1) * taker.job_time } else { 0 })

  claim crowding(after, candidates, slots)
    == crowding(before, candidates, slots)
      - (if candidates.has(giver) { 2 * excess(on_giver, slots) } else { 0 })
      + (if candidates.has(taker) { 2 * excess(on_taker + 1, slots) } else { 0 })

  if candidates.size > 0 {
    move_changes_totals(before, after, id, giver, taker, candidates[..candidates.size - 1], slots)
  }
}

// If all are full and one is overfull, there are more copies than slots.
proof fn full_workers_need_copies(
  hosts: [WorkerId],
  candidates: [Candidate],
  busiest: Candidate,
  slots: Slots?,
) {
  require is_in_order(candidates)

  claim if slots is some(limit)
      and candidates.last() is some(last)
      and candidates.all(worker => copies_on(hosts, worker.id) >= limit) {
    hosts.count(host => host <= last.id)
      >= candidates.size * limit
        + (if candidates.has(busiest) { copies_on(hosts, busiest.id) - limit } else { 0 })
  }

  if candidates.size > 0 {
    full_workers_need_copies(hosts, candidates[..candidates.size - 1], busiest, slots)
  }
}
