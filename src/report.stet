// The results as text. They're made from the ledger and the fit, so they say nothing about the
// workers.
import unicode
import ./experiment { Rung }
import ./journeys { journeys }
import ./ledger { Ledger, Round }
import ./measurements { SwapRate }
import ./stage { Fitted }

const journey_width = 48
const bars: List<Text> = ["▁", "▂", "▃", "▄", "▅", "▆", "▇", "█"]

pub fn heading(ledger: Ledger) -> Text {
  experiment = ledger.experiment
  "{experiment.copies} copies of a {experiment.side} x {experiment.side} grid, "
    + "{ledger.rounds.size.with_noun("round", "rounds")} of "
    + "{experiment.sweeps.with_noun("sweep", "sweeps")}, seed {experiment.seed}, "
    + "{experiment.start.name} start\n"
}

// One line, or nothing if there was no fit.
pub fn fit_line(fitted: Fitted?) -> Text {
  fit = fitted else return ""
  verdict = if fit.fell_short { "Fit fell short" } else { "Fitted" }
  "{verdict} in {fit.trials.with_noun("trial", "trials")}: --temperatures {fit.ladder}\n"
}

// Each has a blank line before it.
pub fn tables(ledger: Ledger, warmup: Int) -> Text {
  "\n{measurement_table(ledger, warmup)}{warnings(ledger, warmup)}\n{journey_table(ledger)}"
}

// A line for each reason to doubt the measurements.
pub fn warnings(ledger: Ledger, warmup: Int) -> Text {
  settling_warning(ledger, warmup) + swap_warning(ledger, warmup)
}

fn measurement_table(ledger: Ledger, warmup: Int) -> Text {
  var rows: List<List<Text>> = [
    [
      "rung", "temperature", "energy", "magnetization", "heat capacity", "susceptibility",
      "swaps up",
    ],
  ]

  for rung in 0..ledger.experiment.copies {
    found = measurements.measure(ledger, warmup, rung)
    numbers = [
      found.temperature,
      found.energy,
      found.magnetization,
      found.heat_capacity,
      found.susceptibility,
    ]

    rows.push(["{rung}"] + numbers.map(number => number.to_fixed(4)) + [swap_rate(found.swaps_up)])
  }

  "Measurements per spin, after {warmup.with_noun("round", "rounds")} of warm-up\n"
    + unicode.format_table(rows, [:right; 7])
}

fn swap_rate(rate: SwapRate) -> Text {
  if rate.offered == 0 { return "-" }
  "{(100.0 * F64(rate.made) / F64(rate.offered)).to_fixed(0)}%"
}

// One line, or nothing if the check finds no fault.
fn settling_warning(ledger: Ledger, warmup: Int) -> Text {
  rungs = measurements.unsettled_rungs(ledger, warmup)
    else return "Too few rounds to tell whether the rungs have settled.\n"

  if rungs.is_empty() { return "" }
  "Rungs that have not settled: {rung_list(rungs)}. Try more --rounds or --sweeps.\n"
}

// Likewise.
fn swap_warning(ledger: Ledger, warmup: Int) -> Text {
  rungs = measurements.rarely_swapping_rungs(ledger, warmup)
  if rungs.is_empty() { return "" }
  "Rungs that rarely swap up: {rung_list(rungs)}. Add temperatures, or use --fit.\n"
}

fn rung_list(rungs: [Rung]) -> Text { rungs.map(rung => "{rung}").join(", ") }

fn journey_table(ledger: Ledger) -> Text {
  hottest = ledger.experiment.copies - 1
  var rows: List<List<Text>> = [["copy", "last rung", "swaps", "round trips", "rung over time"]]
  for id, journey in journeys(ledger) {
    rows.push([
      "{id}",
      "{journey.rungs[ledger.rounds.size]}",
      "{journey.swaps()}",
      "{journey.round_trips(hottest)}",
      journey.samples(journey_width).map(rung => bar(rung, hottest)).join(""),
    ])
  }

  "Journeys, from ▁ (coldest) to █ (hottest)\n"
    + unicode.format_table(rows, [:right, :right, :right, :right, :left])
}

fn bar(rung: Rung, hottest: Rung) -> Text { bars[(rung * (bars.size - 1) + hottest / 2) / hottest] }

pub const csv_heading = "round,rung,temperature,copy,energy,magnetization,next_rung\n"

// A row for each rung.
pub fn csv_rows(round: Round) -> Text {
  var rows = ""
  for rung, entry in round.entries {
    temperature = round.experiment.temperature(rung).to_fixed(6)
    rows.add("{round.number},{rung},{temperature},{entry.holder},")
    rows.add("{entry.reading.energy},{entry.reading.magnetization},{entry.next_rung}\n")
  }

  rows
}
