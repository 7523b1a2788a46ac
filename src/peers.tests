import ./placement { Placement }

fn Peers.tell(edit self, from: WorkerId, job_time: JobTime, open_round: Size = 0) {
  status = Status {
    stage: 0,
    open_round,
    job_time,
    has_backlog: false,
    placement: Placement.first(2, 1),
    grid_rounds: [0, 0],
  }

  @hear(from)
  @update(from, Frozen.of(status))
}

fn Peers.beat_times(edit self, times: Int) {
  for _ in 0..times { @beat() }
}

fn Peers.candidate_times(self) -> List<(Int, Int)>? {
  (try @candidates()).map(worker => (Int(worker.id), Int(worker.job_time)))
}

test "a worker is taken for down after more than five silent heartbeats, but never by itself" {
  var peers = Peers.new(1, 3)
  for id in 0..3 { peers.tell(id, 10 + id) }
  peers.beat_times(5)
  expect peers.keeper() == 0 and peers.candidate_times() == [(0, 10), (1, 11), (2, 12)]

  peers.beat()
  expect peers.keeper() == 1 and peers.candidate_times() == [(1, 11)] and peers.neighbor() is none

  peers.hear(0)
  expect peers.keeper() == 0 and peers.candidate_times() == [(0, 10), (1, 11)]
  expect peers.neighbor() == 0
}

test "a worker that never tells its speed holds up a placement until it's taken for down" {
  var peers = Peers.new(0, 2)
  peers.tell(0, 7)
  peers.beat_times(5)
  expect peers.candidates() is none

  peers.beat()
  expect peers.candidate_times() == [(0, 7)]
}

test "the worker to catch up from is the furthest of those that seem to be up" {
  var peers = Peers.new(0, 5)
  peers.tell(4, 1, open_round: 20)
  peers.beat_times(6)
  for id, open_round in [3, 5, 9, 7] { peers.tell(id, 1, open_round) }
  expect peers.furthest_past(0, 3, status => status.open_round) == 2
  expect peers.furthest_past(0, 9, status => status.open_round) is none
  expect peers.furthest_past(1, 3, status => status.open_round) is none
}

test "a status only counts in its own stage, and while its worker seems to be up" {
  var peers = Peers.new(0, 3)
  peers.tell(2, 7)
  peers.beat_times(5)
  expect peers.any_status(0, status => status.job_time == 7)
  expect not peers.any_status(0, status => status.job_time == 8)
  expect not peers.any_status(1, _ => true)

  peers.beat()
  expect not peers.any_status(0, _ => true)
}
