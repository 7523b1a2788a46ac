// How a worker comes by its copies and their grids.
part of worker

// How often a copy is backed up, and so about how many rounds are replayed after a crash.
const rounds_between_backups = 32

fn Worker.host(self, id: CopyId) -> WorkerId { @placement.hosts[id] }

fn Worker.replica(self, id: CopyId) -> edit Replica {
  @replicas.get(id) else panic("a worker has a grid for each copy that it hosts")
}

// This follows every change to a grid. A heartbeat then needn't look up each copy, which matters
// since a round with a slow worker in it can last for thousands of them.
fn Worker.track(edit self, id: CopyId) {
  @grid_rounds[id] = @replica(id).round
  if @host(id) == @id and not @replica(id).has_swept() and @replica(id).round != @rounds() {
    @due.add(id)
  } else {
    @due.swap_remove(id)
  }
}

spec fn Worker.is_placed_fairly(self) -> Bool { @peers.is_fair(@placement.hosts, @plan.slots) }

fn Worker.rebalance(edit self) {
  claim @placement.hosts.size == (old @placement).hosts.size
  claim if @peers.knows_speeds() { @is_placed_fairly() } else { @placement == old @placement }

  candidates = @peers.candidates() else return
  hosts = rebalanced(@placement.hosts, candidates, @plan.slots)
  if hosts == @placement.hosts { return }

  next = Placement { version: @placement.version + 1, hosts }
  @actions.push(:log(next))
  @adopt(next)
}

// Nobody has to agree to a placement. Two hosts of one copy just do the same work twice.
fn Worker.adopt(edit self, newer: Placement) {
  if not newer.supersedes(@placement) { return }
  @placement = newer
  @take_up_copies()
  @ask_for_grids()
  for id in copy @hosted { @negotiate(id) }
}

// A copy that this worker has never had starts from the seed. It replays the ledger, unless
// somebody sends a later grid.
fn Worker.take_up_copies(edit self) {
  @hosted.clear()
  @due.clear()
  for id, host in copy @placement.hosts {
    if host != @id { continue }
    @hosted.push(id)
    if not @replicas.has(id) { @replicas[id] = Replica.new(@ledger.experiment, id) }
    @track(id)
  }
}

fn Worker.ask_for_grids(edit self) {
  for id in copy @hosted {
    round = @grid_rounds[id]
    if round >= @ledger.open_round() { continue }
    if @peers.furthest_past(@stage().number, round, peer => peer.grid_rounds[id]) is some(owner) {
      @send(owner, :want_grid(id))
    }
  }
}

// A new host asks at each heartbeat, and a large grid takes many of them to arrive. So a grid is
// only sent again once the last one must have been lost.
fn Worker.hand_over(edit self, to: WorkerId, id: CopyId) {
  if not @replicas.has(id) or @handovers.has((to, id)) { return }

  // The first heartbeat that counts against this may come at once.
  @handovers[(to, id)] = @timing.grid_round_trip + @timing.heartbeat
  @send_grid(to, id)
}

fn Worker.age_handovers(edit self) {
  for _, edit time_left in @handovers { time_left -= @timing.heartbeat }
  @handovers.retain((_, time_left) => time_left > 0s)
}

fn Worker.back_up_if_due(edit self, id: CopyId) {
  is_due = @replica(id).round % rounds_between_backups == 0
  if is_due and @peers.neighbor() is some(neighbor) { @send_grid(neighbor, id) }
}

fn Worker.send_grid(edit self, to: WorkerId, id: CopyId) {
  @send(to, :grid(Frozen.of(@replica(id).snapshot())))
}

fn Worker.keep(edit self, replica: Frozen<Replica>) {
  if @replicas.get(replica.id) is some(own) and own.round >= replica.round { return }

  // A copy only remembers one outcome. If it were any further ahead, and those who completed the
  // open round crashed, it couldn't help to complete that round again. So it has to wait.
  if replica.round > @ledger.open_round() + 1 { return @early_grids.push(replica) }

  @replicas[replica.id] = replica.value
  @track(replica.id)
  if @host(replica.id) == @id { @repeat(replica.id) }
}
