// A job time of 0 stands for a worker that's down.
fn placed(current: List<WorkerId>, job_times: List<Int>) -> List<WorkerId> {
  var candidates = List<Candidate>()
  for id, job_time in job_times {
    if job_time > 0 { candidates.push(Candidate { id, job_time }) }
  }

  rebalanced(current, candidates)
}

test placed {
  [0, 1, 2, 0], [5, 5, 5]  => [0, 1, 2, 0]
  [2, 1], [5, 5, 5]        => [2, 1]
  [0, 1, 2, 0], [5, 0, 5]  => [0, 2, 2, 0]
  [0, 1, 2, 0], [0, 0, 9]  => [2, 2, 2, 2]
  [0, 0, 0, 0], [5, 5]     => [1, 1, 0, 0]
  [0, 1, 0, 1], [3, 1]     => [1, 1, 0, 1]
  [0, 1, 0, 1], [1, 1_000] => [0, 0, 0, 0]
}

type Host = Int where 0 <= it <= 2
type SmallTime = Int where 1 <= it <= 12

test "no placement is quicker, and balancing again moves nothing" (
  current: [Host; 5],
  times: [SmallTime; 3],
) {
  job_times: List<Int> = times.map(time => Int(time))
  hosts = placed(current.map(host => WorkerId(host)), job_times)
  expect placed(hosts, job_times) == hosts

  finish =
    [0, 1, 2].map(id => hosts.count(host => host == id) * times[id]).max() else panic("three")
  for a in 0..=5 {
    for b in 0..=5 - a {
      expect finish <= max(a * times[0], max(b * times[1], (5 - a - b) * times[2]))
    }
  }
}

test "of two different placements, exactly one supersedes the other" (a: Placement, b: Placement) {
  expect Int(a.supersedes(b)) + Int(b.supersedes(a)) == Int(a != b)
  if a.version > b.version { expect a.supersedes(b) }
}
