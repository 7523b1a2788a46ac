// The copies that one worker holds in one stage, and the placement that it goes by.
//
// A round with a slow worker in it can last for thousands of heartbeats, and it would be slow to
// look up every copy at each of them. So three fields restate `placement` and `replicas`. Only this
// module can change any of them, and a change that leaves one behind breaks the type's claims.
import ./experiment { CopyId, Experiment }
import ./placement { Placement, WorkerId }
import ./replica { Offer, Outcome, Replica }

pub type Holdings {
  own_id: WorkerId,
  experiment: Experiment,
  round_count: Int,  // how many rounds the stage has
  pub readonly placement: Placement,
  replicas: Map<CopyId, Replica> = Map(),  // also backups, and those that it used to host

  pub readonly hosted: List<CopyId> = [],
  due: Set<CopyId> = Set(),              // the hosted copies that are ready to sweep
  pub readonly grid_rounds: List<Size>,  // how far each copy has got here, or 0 if it isn't here
}
  claim every id: CopyId { @hosted.has(id) == (@placement.hosts.get(id) == @own_id) }
  claim every id: CopyId {
    @due.has(id)
      == (@placement.hosts.get(id) == @own_id
        and @replicas.get(id) is some(replica)
        and is_ready_to_sweep(replica, @round_count))
  }
  claim every id, round in @grid_rounds { round == (@replicas.get(id)?.round else 0) }

pub fn Holdings.new(
  own_id: WorkerId,
  experiment: Experiment,
  round_count: Int,
  placement: Placement,
) -> Holdings {
  claim result.placement == placement

  var holdings = Holdings {
    own_id,
    experiment,
    round_count,
    placement: Placement { version: 0, hosts: [] },
    grid_rounds: List.filled(experiment.copies, 0),
  }

  holdings.place(placement)
  holdings
}

// A copy that this worker has never had starts from the seed. It replays the ledger, unless
// somebody sends a later grid.
pub fn Holdings.place(edit self, placement: Placement) {
  claim @placement == placement

  @placement = placement
  @hosted.clear()
  @due.clear()
  for id, host in placement.hosts {
    if host != @own_id { continue }
    @hosted.push(id)
    replica = @replicas.get_or_insert_by(id, () => Replica.new(@experiment, id))
    if is_ready_to_sweep(replica, @round_count) { @due.add(id) }
  }
}

// Replaces any grid that it has of the same copy.
pub fn Holdings.store(edit self, take replica: Replica) {
  id = replica.id
  if @is_hosting(id) and is_ready_to_sweep(replica, @round_count) {
    @due.add(id)
  } else {
    @due.swap_remove(id)
  }

  @grid_rounds[id] = replica.round
  @replicas[id] = replica
}

pub fn Holdings.sweep(edit self, id: CopyId) {
  edit replica = @replicas.get(id) else panic("a copy that was given a job has a grid")
  replica.sweep()
  @due.swap_remove(id)
}

pub fn Holdings.settle(edit self, id: CopyId, offer: Offer) -> Outcome {
  is_hosting = @is_hosting(id)
  edit replica = @replicas.get(id) else panic("a copy that has made an offer has a grid")
  outcome = replica.settle(offer)
  @grid_rounds[id] = replica.round
  if is_hosting and is_ready_to_sweep(replica, @round_count) { @due.add(id) }
  outcome
}

pub fn Holdings.host(self, id: CopyId) -> WorkerId { @placement.hosts[id] }
pub fn Holdings.is_hosting(self, id: CopyId) -> Bool { @host(id) == @own_id }
pub fn Holdings.has(self, id: CopyId) -> Bool { @replicas.has(id) }

pub fn Holdings.replica(self, id: CopyId) -> read Replica {
  @replicas.get(id) else panic("a worker has a grid for each copy that it hosts")
}

// The copy that's furthest behind goes first, since the open round may be waiting for it.
pub fn Holdings.next_to_sweep(self) -> CopyId? {
  (_, id) = try @due.map(id => (@grid_rounds[id], id)).min()
  id
}

// How many copies are ready to sweep in this round or an earlier one.
pub fn Holdings.due_by(self, round: Size) -> Int { @due.count(id => @grid_rounds[id] <= round) }

fn is_ready_to_sweep(replica: Replica, round_count: Int) -> Bool {
  not replica.has_swept() and replica.round != round_count
}
