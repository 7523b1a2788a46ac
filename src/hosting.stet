// How a worker comes by its copies and their grids.
part of worker

// How often a copy is backed up, and so about how many rounds are replayed after a crash.
const rounds_between_backups = 32

spec fn Worker.is_placed_fairly(self) -> Bool { @peers.is_fair(@placement().hosts, @plan.slots) }

fn Worker.rebalance(edit self) {
  claim @placement().hosts.size == (old self).placement().hosts.size
  claim if @peers.knows_speeds() {
    @is_placed_fairly()
  } else {
    @placement() == (old self).placement()
  }

  candidates = @peers.candidates() else return
  hosts = rebalanced(@placement().hosts, candidates, @plan.slots)
  if hosts == @placement().hosts { return }

  next = Placement { version: @placement().version + 1, hosts }
  @actions.push(:log(next))
  @adopt(next)
}

// Nobody has to agree to a placement. Two hosts of one copy just do the same work twice.
fn Worker.adopt(edit self, newer: Placement) {
  spec before = (old self).placement()
  claim @placement() == if newer.supersedes(before) { newer } else { before }

  if not newer.supersedes(@placement()) { return }
  @current.holdings.place(newer)
  @ask_for_grids()
  for id in copy @current.holdings.hosted { @negotiate(id) }
}

fn Worker.ask_for_grids(edit self) {
  for id in copy @current.holdings.hosted {
    round = @current.holdings.grid_rounds[id]
    if round >= @open_round() { continue }
    if @peers.furthest_past(@stage().number, round, peer => peer.grid_rounds[id]) is some(owner) {
      @send(owner, :want_grid(id))
    }
  }
}

// A new host asks at each heartbeat, and a large grid takes many of them to arrive. So a grid is
// only sent again once the last one must have been lost.
fn Worker.hand_over(edit self, to: WorkerId, id: CopyId) {
  if not @current.holdings.has(id) or @current.handovers.has((to, id)) { return }

  // The first heartbeat that counts against this may come at once.
  @current.handovers[(to, id)] = @timing.grid_round_trip + @timing.heartbeat
  @send_grid(to, id)
}

fn Worker.age_handovers(edit self) {
  for _, edit time_left in @current.handovers { time_left -= @timing.heartbeat }
  @current.handovers.retain((_, time_left) => time_left > 0s)
}

fn Worker.back_up_if_due(edit self, id: CopyId) {
  is_due = @replica(id).round % rounds_between_backups == 0
  if is_due and @peers.neighbor() is some(neighbor) { @send_grid(neighbor, id) }
}

fn Worker.send_grid(edit self, to: WorkerId, id: CopyId) {
  @send(to, :grid(Frozen.of(@replica(id).snapshot())))
}

fn Worker.keep(edit self, replica: Frozen<Replica>) {
  if @current.holdings.has(replica.id) and @replica(replica.id).round >= replica.round { return }

  // A copy only remembers one outcome. If it were any further ahead, and those who completed the
  // open round crashed, it couldn't help to complete that round again. So it has to wait.
  if replica.round > @open_round() + 1 { return @current.early_grids.push(replica) }

  @current.holdings.store(replica.value)
  if @current.holdings.is_hosting(replica.id) { @repeat(replica.id) }
}
