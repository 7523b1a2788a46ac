import ./experiment { Spacing }
import ./samples { small_experiment }

fn first(copies: CopyCount, coldest: Temperature, hottest: Temperature) -> Text {
  spacing = Spacing.geometric(coldest, hottest)
  "{first_ladder(Experiment { ..small_experiment(), copies, spacing })}"
}

test first {
  2, 1.8, 3                         => "1.800,3.000"
  3, 1.8, 3                         => "1.800,2.324,3.000"
  3, 1.5, 3.5                       => "1.500,2.291,3.500"
  6, 2.3, 2.302                     => "2.300,2.301,2.302"
  1_000_000, 999_999.999, 1_000_000 => "999999.999,1000000.000"
  4, 0.001, 1_000_000               => "0.001,1.000,1000.000,1000000.000"
}

// Each rate is the swaps that were made, and then those that were offered.
fn refined(tried: Str, rates: List<(Size, Size)>, goal: Goal, max_copies: CopyCount) -> Text {
  fit = Fit { goal, trial_rounds: 200, max_copies }
  read = Ladder.read(tried) else panic("the test gives a ladder")
  "{fit.refined(read, rates.map(((made, offered)) => SwapRate { offered, made }))}"
}

test "weak neighbors gain a rung midway, rounded down, unless they're 0.001 apart" {
  expect refined("1,2,3", [(1, 4), (249, 1000)], 25, 9) == "1.000,2.000,2.500,3.000"
  expect refined("1,1.003,1.005", [(0, 4), (0, 4)], 1, 9) == "1.000,1.001,1.003,1.004,1.005"
  expect refined("1,1.001", [(0, 4)], 100, 9) == "1.000,1.001"
  expect refined("1,2", [(4, 4)], 100, 9) == "1.000,2.000"
}

test "if room is short, the lowest rates go first, and the colder on a tie" {
  expect refined("1,2,3,4", [(2, 9), (1, 9), (3, 9)], 50, 5) == "1.000,2.000,2.500,3.000,4.000"
  expect refined("1,2,3,4", [(3, 9), (0, 8), (0, 9)], 50, 5) == "1.000,2.000,2.500,3.000,4.000"

  // It's the rate that counts, and not the number of swaps or the rounded percentage.
  expect refined("1,2,3", [(1, 100), (1, 101)], 50, 4) == "1.000,2.000,2.500,3.000"

  // Neighbors that can't gain a rung take no room.
  expect refined("1,1.001,3", [(0, 9), (4, 9)], 50, 4) == "1.000,1.001,2.000,3.000"
}

test "a ladder that's full, or longer than the limit, is kept whole" {
  expect refined("1,2,3", [(0, 9), (0, 9)], 50, each(2, 3)) == "1.000,2.000,3.000"
}
