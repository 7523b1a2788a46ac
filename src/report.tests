import ./experiment { Experiment, Start }
import ./model { plain_run, plain_swap_share }
import ./replica { Entry }
import ./samples { FewCopies, recorded, small_experiment }

// On both sides of the width of a journey's picture.
type SomeRounds = Int where 1 <= it <= 120

// The rows of a table, without its title and its headings.
fn cells(printed: Str) -> List<List<Text>> {
  printed.lines()[2..].map(line => line.words().map(word => "{word}"))
}

// What the journey table has to say of one copy, worked out from the textbook run.
fn plain_journey(record: [List<Entry>], id: Int) -> List<Text> {
  var rungs: List<Int> = [id], swaps = 0
  for entries in record {
    rung = entries.find_where(entry => entry.holder == id) else panic("it's on the ladder")
    rungs.push(entries[rung].next_rung)
    if entries[rung].next_rung != rung { swaps += 1 }
  }

  // Of its visits to the two ends in turn, each one to the bottom ends a trip, but for the first.
  top = record[0].size - 1
  var ends = rungs.filter(rung => rung == 0 or rung == top)
  ends.dedup()
  trips = max(ends.count(rung => rung == 0) - 1, 0)

  var picture = ""
  width = min(rungs.size, 48)
  for column in 0..width {
    height = F64(rungs[column * record.size / (width - 1)]) * 7.0 / F64(top)
    picture.push_char("▁▂▃▄▅▆▇█".char_list()[height.round().to_int_clamped(0, 7)])
  }

  ["{id}", "{rungs[record.size]}", "{swaps}", "{trips}", picture]
}

test "the journey table tells where the textbook run has each copy" (
  seed: u64,
  copies: FewCopies,
  rounds: SomeRounds,
) {
  experiment = small_experiment(seed, copies)
  record = plain_run(experiment, rounds)
  expect cells(journey_table(recorded(experiment, rounds)))
    == List.filled_by(copies, id => plain_journey(record, id))
}

// The mean and the variance. The sums are exact, unlike those of the real code.
fn moments(values: [Int]) -> (F64, F64) {
  count = values.size
  total = values.sum()
  spread = count * values.sum(value => value * value) - total * total
  (F64(total) / F64(count), F64(spread) / F64(count * count))
}

fn is_rounded(cell: Str, exact: F64, unit: F64) -> Bool {
  cell.to_float() is some(printed) and (printed - exact).abs() <= unit / 2.0 + 1e-9
}

test "the measurement table averages the textbook run after the warm-up" (
  seed: u64,
  copies: FewCopies,
  warmup: SomeRounds,
  measured: SomeRounds,
) {
  experiment = small_experiment(seed, copies)
  rounds = warmup + measured
  record = plain_run(experiment, rounds)
  rows = cells(measurement_table(recorded(experiment, rounds), warmup))
  expect rows.size == copies

  for rung, row in rows {
    entries = record[warmup..].map(round => round[rung])
    t = 2.0 * (4.0).pow(F64(rung) / F64(copies - 1))
    (energy, energy_spread) = moments(entries.map(entry => entry.reading.energy))
    (size, size_spread) = moments(entries.map(entry => entry.reading.magnetization.abs()))
    numbers = [t, energy / 9.0, size / 9.0, energy_spread / 9.0 / t / t, size_spread / 9.0 / t]
    expect row.size == 7 and row[0] == "{rung}"
    for at, exact in numbers { expect is_rounded(row[1 + at], exact, 0.0001) }

    var offers = 0
    for round in warmup..rounds {
      if (round + rung) % 2 == 0 and rung < copies - 1 { offers += 1 }
    }

    if offers == 0 {
      expect row[6] == "-"
    } else {
      share = F64(entries.count(entry => entry.next_rung == rung + 1)) / F64(offers)
      expect row[6].strip_suffix("%") is some(percent) and is_rounded(percent, 100.0 * share, 1.0)
    }
  }
}

// What has to be said of settling, worked out from the textbook run.
fn plain_settling(experiment: Experiment, measured: [List<Entry>]) -> List<Text> {
  if measured.size <= 19 {
    return ["Too few rounds to tell whether the rungs have settled."]
  }

  var named = List<Text>()
  for rung in 0..experiment.copies {
    var first = List<Int>(), last = List<Int>()
    for at, entries in measured {
      after = measured.size - 1 - at
      if at < after { first.push(entries[rung].reading.magnetization.abs()) }
      if at > after { last.push(entries[rung].reading.magnetization.abs()) }
    }

    scale = F64(experiment.spins()) * experiment.temperature(rung)
    (a, b) = (moments(first).1 / scale, moments(last).1 / scale)
    if a - 3.0 * b > 0.1 or b - 3.0 * a > 0.1 { named.push("{rung}") }
  }

  if named.is_empty() { return [] }
  ["Rungs that have not settled: {named.join(", ")}. Try more --rounds or --sweeps."]
}

// What has to be said of swaps after `warmup`, likewise.
fn plain_rare_swaps(record: [List<Entry>], warmup: Int) -> List<Text> {
  var named = List<Text>()
  for rung in 0..record[0].size - 1 {
    if plain_swap_share(record, warmup, rung) < 0.1 { named.push("{rung}") }
  }

  if named.is_empty() or record.size - warmup <= 19 { return [] }
  ["Rungs that rarely swap up: {named.join(", ")}. Add temperatures, or use --fit."]
}

// On both sides of the fewest that are checked, and few enough that rungs are often named.
type MeasuredRounds = Int where 17 <= it <= 45
type ShortWarmup = Int where 0 <= it <= 12

test "a rung is named just when the textbook run's halves disagree, or it rarely swaps up" (
  seed: u64,
  start: Start,
  copies: FewCopies,
  warmup: ShortWarmup,
  measured: MeasuredRounds,
) {
  // At these temperatures no rung is exactly on the limit, where the two could round differently.
  small = small_experiment(seed, copies, start)
  experiment = Experiment { ..small, side: 7, spacing: :geometric(1.637, 3.001) }
  rounds = warmup + measured
  printed = tables(recorded(experiment, rounds), warmup)

  record = plain_run(experiment, rounds)
  remarks = plain_settling(experiment, record[warmup..]) + plain_rare_swaps(record, warmup)
  expected = remarks + ["", "Journeys, from ▁ (coldest) to █ (hottest)"]
  expect printed.lines()[3 + copies..].first_items(expected.size).join("\n") == expected.join("\n")
}
