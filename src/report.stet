// The results as text. They're made from the ledger alone, so they say nothing about the workers.
import unicode
import ./ledger { Ledger }
import ./measurements { Measurement }

pub fn results(ledger: Ledger, warmup: Size) -> Text {
  experiment = ledger.experiment
  heading = "{experiment.copies} copies of a {experiment.side} x {experiment.side} grid, "
    + "{ledger.rounds.size.with_noun("round", "rounds")} of "
    + "{experiment.sweeps.with_noun("sweep", "sweeps")}, seed {experiment.seed}\n"

  [heading, measurement_table(ledger, warmup)].join("\n")
}

fn measurement_table(ledger: Ledger, warmup: Size) -> Text {
  var rows: List<List<Text>> = [
    [
      "rung", "temperature", "energy", "magnetization", "heat capacity", "susceptibility",
      "swaps up",
    ],
  ]

  for rung in 0..ledger.experiment.copies {
    found = measurements.measure(ledger, warmup, rung)
    numbers = [
      found.temperature,
      found.energy,
      found.magnetization,
      found.heat_capacity,
      found.susceptibility,
    ]

    rows.push(["{rung}"] + numbers.map(number => number.to_fixed(4)) + [swap_rate(found)])
  }

  "Measurements per spin, after {warmup.with_noun("round", "rounds")} of warm-up\n"
    + unicode.format_table(rows, [:right; 7])
}

fn swap_rate(found: Measurement) -> Text {
  if found.swaps_offered == 0 { return "-" }
  "{(100.0 * F64(found.swaps_made) / F64(found.swaps_offered)).to_fixed(0)}%"
}
