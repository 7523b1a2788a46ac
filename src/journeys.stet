// Where each copy has been on the ladder.
import ./experiment { Rung }
import ./ledger { Ledger }

// A copy's rung at the start, and after each round.
pub data Journey { rungs: List<Rung> }

// Returns the journeys in the order of their copies.
pub fn journeys(ledger: Ledger) -> List<Journey> {
  var found = List.filled_by(ledger.experiment.copies, id => Journey { rungs: [id] })
  for round in ledger.rounds {
    for entry in round.entries { found[entry.holder].rungs.push(entry.next_rung) }
  }

  found
}

pub fn Journey.swaps(self) -> Int { @rungs.chunks_by(rung => rung).size - 1 }

// Counts the trips from the coldest rung to `hottest` and back. A copy that makes them has had the
// chance to melt out of whatever state it was stuck in.
pub fn Journey.round_trips(self, hottest: Rung) -> Int {
  var trips = 0, has_set_out = false, has_turned = false
  for rung in @rungs {
    if rung == hottest and has_set_out { has_turned = true }
    if rung == 0 {
      if has_turned { trips += 1 }
      has_set_out = true
      has_turned = false
    }
  }

  trips
}

// At most `count` rungs, from evenly spaced rounds that include the first and the last.
pub fn Journey.samples(self, count: Int) -> List<Rung> {
  require count >= 2

  if @rungs.size <= count { return @rungs }
  List.filled_by(count, at => @rungs[at * (@rungs.size - 1) / (count - 1)])
}
