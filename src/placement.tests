// A job time of 0 stands for a worker that's down.
fn placed_within(slots: Slots?, current: List<WorkerId>, job_times: List<Int>) -> List<WorkerId> {
  var candidates = List<Candidate>()
  for id, job_time in job_times {
    if job_time > 0 { candidates.push(Candidate { id, job_time }) }
  }

  rebalanced(current, candidates, slots)
}

fn placed(current: List<WorkerId>, job_times: List<Int>) -> List<WorkerId> {
  placed_within(none, current, job_times)
}

test placed {
  [0, 1, 2, 0], [5, 5, 5]  => [0, 1, 2, 0]
  [2, 1], [5, 5, 5]        => [2, 1]
  [0, 1, 2, 0], [5, 0, 5]  => [0, 2, 2, 0]
  [0, 1, 2, 0], [0, 0, 9]  => [2, 2, 2, 2]
  [0, 0, 0, 0], [5, 5]     => [1, 1, 0, 0]
  [0, 1, 0, 1], [3, 1]     => [1, 1, 0, 1]
  [0, 1, 0, 1], [1, 1_000] => [0, 0, 0, 0]
}

test placed_within {
  // A full worker is passed over, for a copy that moves and for one whose host is gone.
  3, [0, 1, 0, 1], [1, 1_000]    => [0, 0, 0, 1]
  2, [0, 1, 0, 1], [1, 1_000]    => [0, 1, 0, 1]
  2, [0, 0, 1, 3], [1, 90, 9, 0] => [0, 0, 2, 2]
  1, [0, 1], [0, 1, 5, 5]        => [2, 1]

  // If all are full, the rest are spread evenly, and the fastest get the odd ones.
  1, [0, 1, 2], [0, 0, 9]        => [2, 2, 2]
  1, [0, 1, 2], [0, 9, 8]        => [2, 1, 2]
  1, [0, 1, 2, 3], [0, 0, 1, 90] => [2, 3, 2, 3]

  // They move off once there's room, even to a slower worker.
  2, [0, 0, 0, 0], [1, 1_000]    => [1, 1, 0, 0]
}

type Host = Int where 0 <= it <= 2
type SmallTime = Int where 1 <= it <= 12

test "no placement is quicker, and balancing again moves nothing" (
  current: [Host; 5],
  times: [SmallTime; 3],
) {
  job_times: List<Int> = times.map(time => Int(time))
  hosts = placed(current.map(host => WorkerId(host)), job_times)
  expect placed(hosts, job_times) == hosts

  finish =
    [0, 1, 2].map(id => hosts.count(host => host == id) * times[id]).max() else panic("three")
  for a in 0..=5 {
    for b in 0..=5 - a {
      expect finish <= max(a * times[0], max(b * times[1], (5 - a - b) * times[2]))
    }
  }
}

// From too few for five copies to more than they could fill.
type TightOrAmpleSlots = Int where 1 <= it <= 6

test "no placement is quicker without going further beyond the slots" (
  current: [Host; 5],
  times: [SmallTime; 3],
  slots: TightOrAmpleSlots,
) {
  job_times: List<Int> = times.map(time => Int(time))
  hosts = placed_within(slots, current.map(host => WorkerId(host)), job_times)
  expect placed_within(slots, hosts, job_times) == hosts

  // Three workers can't host five copies with less than two on one, and then each needs one.
  (fewest, most) = if slots == 1 { (1, 2) } else { (0, slots) }
  loads = [0, 1, 2].map(id => hosts.count(host => host == id))
  expect loads.all(copies => fewest <= copies <= most)

  finish = [0, 1, 2].map(id => loads[id] * times[id]).max() else panic("three")
  for a in fewest..=most {
    for b in fewest..=most {
      if fewest <= 5 - a - b <= most {
        expect finish <= max(a * times[0], max(b * times[1], (5 - a - b) * times[2]))
      }
    }
  }
}

test "slots for every copy change nothing" (current: [Host; 5], times: [SmallTime; 3]) {
  hosts = current.map(host => WorkerId(host))
  var job_times: List<Int> = times.map(time => Int(time))
  if each(false, true) { job_times[0] = 0 }
  expect placed_within(5, hosts, job_times) == placed(hosts, job_times)
}

test "the first deal fits in any slots that are enough" {
  (workers, slots) = (each(1..=4), each(1..=3))
  hosts = Placement.first(each(1..=workers * slots), workers).hosts
  for id in 0..workers { expect hosts.count(host => host == id) <= slots }
}

test "of two different placements, exactly one supersedes the other" (a: Placement, b: Placement) {
  expect Int(a.supersedes(b)) + Int(b.supersedes(a)) == Int(a != b)
  if a.version > b.version { expect a.supersedes(b) }
}
