// Replica exchange as a textbook gives it: one loop, one machine, and grids that change places.
// It shares the grid, the temperatures and the seeds with the real code, and nothing else.
import random
import ./experiment { Experiment }
import ./fit { Fit }
import ./grid { Grid }
import ./ladder { Ladder, Temperature, Thousandths }
import ./ledger { Ledger }
import ./replica { Entry }
import ./stage { Fitted }

// Returns each round's entries, from the coldest rung up.
pub fn plain_run(experiment: Experiment, rounds: Int) -> List<List<Entry>> {
  var ladder = List.filled_by(experiment.copies, id => {
    if experiment.start is :ordered { return (id, Grid.all_up(experiment.side)) }
    (id, Grid.random(experiment.side, experiment.seed_for(:first_grid, 0, id)))
  })

  var record = List<List<Entry>>()
  for round in 0..rounds {
    var entries = List<Entry>()
    for rung in 0..ladder.size {
      (holder, grid) = ladder[rung]
      seed = experiment.seed_for(:sweeps, round, rung)
      swept = grid.swept(experiment.temperature(rung), experiment.sweeps, seed)
      entries.push(Entry { holder, reading: swept.reading(), next_rung: rung })
      ladder[rung] = (holder, swept)
    }

    for cold in round % 2..ladder.size - 1 by 2 {
      hot = cold + 1
      beta_gap = 1.0 / experiment.temperature(cold) - 1.0 / experiment.temperature(hot)
      energy_gap = F64(entries[cold].reading.energy - entries[hot].reading.energy)
      var rng = random.new(experiment.seed_for(:swap, round, cold))
      if rng.float() < (beta_gap * energy_gap).exp() {
        ladder.swap(cold, hot)
        entries[cold].next_rung = hot
        entries[hot].next_rung = cold
      }
    }

    record.push(entries)
  }

  record
}

// The share of a rung's offers to the rung above that led to a swap, after `warmup`.
pub fn plain_swap_share(record: [List<Entry>], warmup: Int, rung: Int) -> F64 {
  var offers = 0.0, swaps = 0.0
  for round in warmup..record.size {
    if (round + rung) % 2 == 0 { offers += 1.0 }
    if record[round][rung].next_rung == rung + 1 { swaps += 1.0 }
  }

  swaps / offers
}

pub data PlainFit { fitted: Fitted, copies_by_trial: List<Int> }

// The trials one after another, with temperatures as whole thousandths.
pub fn plain_fit(given: Experiment, fit: Fit) -> PlainFit {
  var units = List.filled_by(given.copies, rung => {
    (given.temperature(rung) * 1000.0).round().to_int() else panic("it's finite")
  })

  units.dedup()
  var copies_by_trial = List<Int>()
  loop {
    ladder =
      Ladder.of(units.map(each => Temperature(Thousandths.units(each)))) else panic("it rises")

    record = plain_run(given.on(ladder), fit.trial_rounds)
    copies_by_trial.push(units.size)

    var fell_short = false, wanted = List<(F64, Int)>()
    for cold in 0..units.size - 1 {
      share = plain_swap_share(record, fit.trial_rounds / 10, cold)
      if share >= F64(fit.goal) / 100.0 { continue }
      fell_short = true
      gap = units[cold + 1] - units[cold]
      if gap > 1 { wanted.push((share, units[cold] + gap / 2)) }
    }

    added = wanted
      .sorted_by(pair => pair)
      .first_items(max(fit.max_copies - units.size, 0))
      .map(pair => pair.1)

    if added.is_empty() {
      fitted = Fitted { ladder, trials: copies_by_trial.size, fell_short }
      return PlainFit { fitted, copies_by_trial }
    }

    units = (units + added).sorted()
  }
}

pub fn entries_of(ledger: Ledger) -> List<List<Entry>> { ledger.rounds.map(round => round.entries) }
