import ./samples { small_experiment }

fn partners(copies: Int, round: Size) -> List<Rung> {
  List.filled_by(copies, rung => partner(small_experiment(copies: copies), round, rung))
}

test partners {
  2, 0 => [1, 0]
  2, 1 => [0, 1]
  4, 6 => [1, 0, 3, 2]
  4, 7 => [0, 2, 1, 3]
  5, 0 => [1, 0, 3, 2, 4]
  5, 1 => [0, 2, 1, 4, 3]
}

test "the lower energy always moves down, and a tie swaps" (seed: u64) {
  expect next_rung(small_experiment(seed), 0, 1, -18, each(-18, -10, 6)) == 0
}

test "a copy with no partner stays" (seed: u64, energy: Int) {
  expect next_rung(small_experiment(seed), 1, 3, energy, energy) == 3
}

test "an uphill swap is taken as often as Metropolis says" {
  // Between temperatures 2 and 4, an energy gap of 4 is crossed with a chance of 1 / e.
  experiment = small_experiment(copies: 3)
  var swaps = 0
  for round in 0..20_000 by 2 { swaps += next_rung(experiment, round, 0, -18, -14) }
  expect 3550 <= swaps <= 3810
}

test "high on a long ladder, the chance comes from those two temperatures" {
  // Rungs 7 and 8 are at 128 and 256, so a gap of 256 is crossed with a chance of 1 / e.
  experiment = Experiment { ..small_experiment(), copies: 9, spacing: :geometric(1, 256) }
  var swaps = 0
  for round in 1..20_000 by 2 { swaps += 8 - next_rung(experiment, round, 8, -744, -1000) }
  expect 3550 <= swaps <= 3810
}
