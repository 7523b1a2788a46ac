import ./model { entries_of, plain_run }
import ./replica { Replica }
import ./samples { FewCopies, small_experiment }

fn new_copies(experiment: Experiment) -> List<Replica> {
  List.filled_by(experiment.copies, id => Replica.new(experiment, id))
}

// Has every copy sweep and settle, and finds each one's partner by the ledger.
fn play_round(edit replicas: List<Replica>, ledger: Ledger) -> List<Outcome> {
  for edit replica in replicas { replica.sweep() }
  offers = replicas.filter_map(replica => replica.offer())

  var outcomes = List<Outcome>()
  for edit replica in replicas {
    outcomes.push(replica.settle(offers[ledger.holder(replica.partner())]))
  }

  outcomes
}

fn played(experiment: Experiment, rounds: Int) -> Ledger {
  var replicas = new_copies(experiment), ledger = Ledger.new(experiment)
  for _ in 0..rounds {
    for outcome in play_round(edit replicas, ledger) {
      if ledger.report(outcome) is some(round) { _ = ledger.append(round) }
    }
  }

  ledger
}

test "trading rungs records what moving grids would" (seed: u64, copies: FewCopies) {
  experiment = small_experiment(seed, copies)
  expect entries_of(played(experiment, 8)) == plain_run(experiment, 8)
}

test "a round stays open until every rung has reported, however often the others do" {
  var replicas = new_copies(small_experiment()), ledger = Ledger.new(small_experiment())
  outcomes = play_round(edit replicas, ledger)
  for rung in [3, 0, 0, 1, 3] { expect ledger.report(outcomes[rung]) is none }
  expect ledger.report(outcomes[2]) is not none
}

test "rounds are appended once each, and in order" {
  rounds = played(small_experiment(), 2).rounds
  var ledger = Ledger.new(small_experiment())
  expect [1, 0, 0, 1].map(number => ledger.append(rounds[number])) == [false, true, false, true]
  expect ledger.rounds == rounds
}

test "a lost copy can be rebuilt from the seed and the ledger" (seed: u64) {
  ledger = played(small_experiment(seed), 6)
  var replica = Replica.new(ledger.experiment, each(0..4))
  for round in ledger.rounds {
    replica.sweep()
    outcome = replica.settle(ledger.offer(round.number, replica.partner()))
    expect outcome.entry == round.entries[outcome.rung]
  }
}
