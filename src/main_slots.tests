// The command with --slots: where copies go, and what it says when they don't fit.
import random
import server/scenarios { run_command }
import ./main { expect_refusal, growing_fit, most_placed, placements_in, with_tool }
import ./samples { FewCopies, SmallFit }

// The results are those of the same command with no slots, and the account has these placements.
fn expect_placements(command: Str, slots: Int, expected: List<Text>) {
  result = run_command("{command} --slots {slots}")
  expect result.exit_code == 0 and result.stdout == run_command(command).stdout
  expect placements_in(result.stderr) == expected
}

test "a full worker is passed over, however fast it is" with scenarios {
  with_tool(() => {
    expect_placements("--rounds 30 --speed 3=1000", 3, ["3 1 2 3 0 1 2 3"])
    expect_placements("--rounds 30 --workers 3 --copies 7 --speed 1=100 --speed 2=1000", 4, [
      "2 1 2 2 1 2 1",
    ])
  })
}

test "a run within its slots prints the usual tables" with scenarios {
  with_tool(() => {
    expect run_command("--rounds 30 --speed 3=1000 --slots 3").stdout == """
      8 copies of a 16 x 16 grid, 30 rounds of 20 sweeps, seed 1, ordered start

      Measurements per spin, after 3 rounds of warm-up
      rung  temperature   energy  magnetization  heat capacity  susceptibility  swaps up
         0       1.8000  -1.8565         0.9520         0.4687          0.1368       38%
         1       1.9363  -1.7483         0.9181         0.4660          0.2184       64%
         2       2.0828  -1.7222         0.9031         0.6865          0.3191       31%
         3       2.2405  -1.4925         0.7196         1.7600          4.5714       36%
         4       2.4101  -1.2593         0.4919         1.7329          8.0661       23%
         5       2.5926  -1.0093         0.3119         0.8212          4.3098       57%
         6       2.7889  -0.9491         0.1907         0.5194          1.4622       62%
         7       3.0000  -0.8015         0.1441         0.2463          0.6946         -

      Journeys, from ▁ (coldest) to █ (hottest)
      copy  last rung  swaps  round trips  rung over time
         0          3      9            0  ▁▁▁▂▂▁▁▁▁▂▂▂▂▂▃▃▂▂▃▃▃▄▄▄▅▅▄▄▄▄▄
         1          2      9            0  ▂▂▂▁▁▂▃▃▂▁▁▁▁▁▁▁▁▁▁▂▂▁▁▁▁▁▁▂▃▃▃
         2          0     12            0  ▃▄▅▅▅▅▄▄▄▄▄▃▃▄▄▄▄▄▅▅▄▃▂▂▃▃▂▁▁▁▁
         3          4     13            0  ▄▃▃▃▃▄▅▅▅▆▇██▇▆▆▇▇▆▆▆▅▅▅▄▄▅▅▅▅▅
         4          1     15            0  ▅▅▄▄▄▃▂▂▃▃▃▄▄▃▂▂▃▃▂▁▁▂▃▃▂▂▃▃▂▂▂
         5          6     11            0  ▆▆▇▇▇██▇▇▇▆▅▅▅▅▅▅▅▄▄▅▆▇▇▆▆▆▆▆▆▇
         6          5     15            0  ▇████▇▇████▇▆▆▇▇▆▆▇██▇▆▆▇████▇▆
         7          7     10            0  █▇▆▆▆▆▆▆▆▅▅▆▇██████▇▇████▇▇▇▇██

      """
  })
}

test "slots hold after a crash, and after a change of speed" with scenarios {
  crash = "--copies 5 --speed 1=1000 --speed 2=20 --speed 3=15 --crash 3@10ms"
  change = "--copies 4 --workers 2 --speed 1=1000 --speed 1=5@20ms --speed 0=1000@20ms"
  with_tool(() => {
    expect_placements("--rounds 100 {crash}", 2, ["1 1 2 3 0", "1 1 2 2 0"])
    expect_placements("--rounds 100 {change}", 3, ["1 1 0 1", "0 0 0 1"])
  })
}

const fit_on_unequal_workers =
  growing_fit + " --rounds 120 --warmup 30 --workers 3 --speed 1=20 --speed 2=1000"

test "slots hold in each trial of a fit, and in its real run" with scenarios {
  with_tool(() => {
    trials: List<Text> = ["2 2 2", "2 1 2 2 1", "2 1 2 1 1 2 0", "2 1 2 0 1 2 0 1"]
    expect_placements(fit_on_unequal_workers, 3, trials + ["2 1 2 0 1 2 0 1"])
  })
}

test "the copies may fill the slots exactly" with scenarios {
  listed = "--temperatures 1.8,2.269,3 --side 4 --sweeps 1 --rounds 3 --csv --workers 3"
  with_tool(() => {
    expect_placements("--rounds 30 --speed 3=1000", 2, [])
    expect_placements(listed, 1, [])
    expect run_command("{listed} --slots 1").stdout == """
      round,rung,temperature,copy,energy,magnetization,next_rung
      0,0,1.800000,0,-32,16,1
      0,1,2.269000,1,-32,16,0
      0,2,3.000000,2,-24,14,2
      1,0,1.800000,1,-32,16,0
      1,1,2.269000,0,-24,14,2
      1,2,3.000000,2,-20,12,1
      2,0,1.800000,1,-32,16,1
      2,1,2.269000,2,-32,16,0
      2,2,3.000000,0,-12,8,2

      """
  })
}

test "a run that's left with too few slots still finishes, with the same results" with scenarios {
  with_tool(() => {
    expect_placements("--rounds 30 --speed 3=1000 --crash 0@5ms", 2, ["3 1 2 3 1 1 2 3"])
    expect_placements("--rounds 30 --crash 0,1,2@5ms", 2, ["3 3 3 3 3 3 3 3"])

    trials: List<Text> = ["2 1 2 0 1", "2 1 2 0 1 2 0", "2 1 2 0 1 2 0 1"]
    expect_placements(fit_on_unequal_workers, 1, trials + ["2 1 2 0 1 2 0 1"])
  })
}

const too_few = "--workers times --slots has to be at least the number of copies"

test "a wrong number of slots is refused, and so are too few for the copies" with scenarios {
  with_tool(() => {
    for slots in ["0", "-1", "2.5", "many", "1000001"] {
      expect_refusal("--slots={slots}", "--slots")
    }

    expect_refusal("--workers 3 --slots 2", too_few)
    expect_refusal("--copies 9 --slots 2", too_few)
    expect_refusal("--copies 9 --slots 2 --fit 20", too_few)
    expect_refusal("--temperatures 1,2,3 --workers 2 --slots 1", too_few)
  })
}

test "a fitted ladder that outgrew the slots is refused if it's given back" with scenarios {
  ladder = "--temperatures 1.500,1.895,2.093,2.291,2.442,2.593,2.895,3.500"
  with_tool(() => {
    expect_refusal("--side 12 --sweeps 3 --rounds 30 {ladder} --workers 3 --slots 1", too_few)
  })
}

test "a cut that takes a worker beyond its slots is flagged" with scenarios {
  with_tool(() => {
    result = run_command("--rounds 100 --slots 2 --speed 3=1000 --cut 3@10ms..100ms")
    expect result.exit_code == 0
    expect result.stdout == """
      8 copies of a 16 x 16 grid, 100 rounds of 20 sweeps, seed 1, ordered start

      Measurements per spin, after 10 rounds of warm-up
      rung  temperature   energy  magnetization  heat capacity  susceptibility  swaps up
         0       1.8000  -1.8589         0.9560         0.4824          0.1122       40%
         1       1.9363  -1.7668         0.9224         0.5432          0.2098       56%
         2       2.0828  -1.6807         0.8832         0.8468          0.5283       40%
         3       2.2405  -1.5146         0.7682         1.5557          2.6386       31%
         4       2.4101  -1.2333         0.4715         1.4384          6.5433       44%
         5       2.5926  -1.0148         0.2895         0.7725          3.3627       53%
         6       2.7889  -0.9233         0.2168         0.5528          2.2939       64%
         7       3.0000  -0.8040         0.1682         0.3491          1.1944         -

      Journeys, from ▁ (coldest) to █ (hottest)
      copy  last rung  swaps  round trips  rung over time
         0          5     49            0  ▁▁▂▁▁▂▂▃▂▃▄▄▅▄▄▄▆▄▅▇█▆▇█▇▅▆▅▅▆█▇▅▄▃▄▄▃▅▇███▇▅▆█▆
         1          3     34            0  ▂▂▁▃▂▁▁▁▁▂▁▁▁▂▃▃▂▃▂▂▂▁▁▁▂▂▂▃▂▄▄▃▂▃▄▃▂▂▁▃▁▁▂▁▂▂▃▄
         2          7     43            0  ▃▅▅▄▄▄▃▄▄▅▃▂▃▁▁▂▁▁▃▃▅▇█▇█▇▅▆▆▅▅▆█▆▆▆▅▇▇▆▆▆▇█▇▇▆█
         3          0     37            0  ▄▃▃▅▅▇█▆▇▆▅▅▄▅▅▅▄▅▇▆▆▄▄▂▁▁▁▁▁▁▁▂▃▂▂▁▁▁▂▁▂▃▁▂▁▁▂▁
         4          6     44            0  ▅▄▄▂▃▃▄▂▃▁▂▃▂▃▂▁▃▂▁▁▁▃▂▃▃▄▄▄▃▂▃▄▇██▇████▇▇▆▆██▇▇
         5          4     37            0  ▆▇▇█▇▆▅▅▅▄▆▇▆▆▆█▇███▇█▆▆▅▆▇█▇█▇█▆▇▇█▇▆▄▄▅▅▅▅▆▅▅▅
         6          2     40            0  ▇██▇██▆▇▆█▇▆██▇▆▅▆▄▅▄▅▅▅▆██▇█▇▆▅▄▅▅▅▆▅▆▅▄▄▄▃▃▄▄▃
         7          1     42            0  █▆▆▆▆▅▇██▇██▇▇█▇█▇▆▄▃▂▃▄▄▃▃▂▄▃▂▁▁▁▁▂▃▄▃▂▃▂▃▄▄▃▁▂

      """

    expect result.stderr.lines().last()
      == "Went beyond --slots 2: up to 8 copies were placed on one worker."
  })
}

test "losing every message takes a worker beyond its slots, which is flagged" with scenarios {
  study = "--side 4 --copies 5 --sweeps 2 --rounds 4"
  with_tool(() => {
    result = run_command("{study} --workers 3 --loss 100 --slots 2 --csv")
    expect result.exit_code == 0
    expect result.stdout == """
      round,rung,temperature,copy,energy,magnetization,next_rung
      0,0,1.800000,0,-32,16,1
      0,1,2.045195,1,-32,16,0
      0,2,2.323790,2,-24,14,3
      0,3,2.640335,3,-16,10,2
      0,4,3.000000,4,-16,10,4
      1,0,1.800000,1,-32,16,0
      1,1,2.045195,0,-32,16,1
      1,2,2.323790,3,-8,0,2
      1,3,2.640335,2,-8,-6,4
      1,4,3.000000,4,-16,12,3
      2,0,1.800000,1,-20,12,1
      2,1,2.045195,0,-24,14,0
      2,2,2.323790,3,-12,-6,3
      2,3,2.640335,4,-24,14,2
      2,4,3.000000,2,-12,-6,4
      3,0,1.800000,0,-32,16,0
      3,1,2.045195,1,-32,16,1
      3,2,2.323790,4,-24,14,2
      3,3,2.640335,3,-12,-2,4
      3,4,3.000000,2,-32,-16,3

      """

    expect result.stderr.contains(
      "Went beyond --slots 2: up to 5 copies were placed on one worker."
    )
  })
}

test "a fit that outgrows the slots is flagged" with scenarios {
  with_tool(() => {
    result = run_command("{growing_fit} --rounds 30 --workers 3 --slots 1")
    expect result.exit_code == 0
    expect result.stdout == """
      8 copies of a 12 x 12 grid, 30 rounds of 3 sweeps, seed 1, ordered start
      Fitted in 4 trials: --temperatures 1.500,1.895,2.093,2.291,2.442,2.593,2.895,3.500

      Measurements per spin, after 3 rounds of warm-up
      rung  temperature   energy  magnetization  heat capacity  susceptibility  swaps up
         0       1.5000  -1.9609         0.9897         0.1326          0.0159        8%
         1       1.8950  -1.7942         0.9295         0.6034          0.2084       50%
         2       2.0930  -1.6872         0.8807         0.7902          0.4751       31%
         3       2.2910  -1.3940         0.6507         1.3220          3.9587       57%
         4       2.4420  -1.2088         0.5478         1.3572          3.1347       85%
         5       2.5930  -1.1327         0.4259         1.0409          4.5358       36%
         6       2.8950  -0.8899         0.3107         0.4011          1.7748       31%
         7       3.5000  -0.6512         0.1240         0.1897          0.4450         -
      Rungs that have not settled: 2. Try more --rounds or --sweeps.
      Rungs that rarely swap up: 0. Add temperatures, or use --fit.

      Journeys, from ▁ (coldest) to █ (hottest)
      copy  last rung  swaps  round trips  rung over time
         0          7     13            0  ▁▁▁▁▁▂▂▂▂▂▃▃▂▂▂▂▃▄▅▆▆▅▄▄▅▆▇████
         1          6     13            0  ▂▂▃▄▄▃▃▃▃▃▂▂▃▃▃▃▂▂▃▃▂▂▂▂▂▂▃▄▅▆▇
         2          0      2            0  ▃▃▂▂▂▁▁▁▁▁▁▁▁▁▁▁▁▁▁▁▁▁▁▁▁▁▁▁▁▁▁
         3          3     14            0  ▄▄▅▅▅▆▇▇▆▅▄▄▅▆▇▇▇▇▇██▇▇▇▇▇▆▅▄▄▄
         4          4     14            0  ▅▆▆▆▆▅▅▅▅▆▆▅▄▄▅▆▆▅▄▄▅▆▆▆▆▅▅▆▆▅▅
         5          1     14            0  ▆▅▄▃▃▄▄▄▄▄▅▆▆▅▄▄▄▃▂▂▃▃▃▃▃▄▄▃▃▃▂
         6          2     14            0  ▇████▇▆▆▇▇▇▇▇▇▆▅▅▆▆▅▄▄▅▅▄▃▂▂▂▂▃
         7          5      6            0  █▇▇▇▇██████████████▇▇██████▇▇▇▆

      """

    expect result.stderr.lines().last()
      == "Went beyond --slots 1: up to 3 copies were placed on one worker."
  })
}

type SpareSlots = Int where 0 <= it <= 2

test "the account ends with the line about slots just when a placement went beyond them" (
  seed: u64,
  copies: FewCopies,
  spare: SpareSlots,
  wanted: SmallFit?,
) with scenarios {
  var rng = random.new(seed), study = "--side 4 --sweeps 1 --copies {copies} --rounds 120"
  if wanted is some(fit) { study.add(" {fit.options()}") }

  for _ in 0..rng.below(4) {
    from = rng.below(20)
    outage = "{rng.below(4)},{rng.below(4)}@{from}ms..{from + rng.between(1, 30)}ms"
    study.add(" {["--crash", "--cut"][rng.below(2)]} {outage}")
  }

  study.add(" --loss {[0, 0, 60][rng.below(3)]} --speed {rng.below(4)}={rng.between(1, 20)}")
  slots = copies.ceil_div(4) + spare
  with_tool(() => {
    told = run_command("{study} --slots {slots}").stderr
    most = most_placed(told)
    line = "Went beyond --slots {slots}: up to {most} copies were placed on one worker.\n"
    expect told.count("beyond") == Int(most > slots) and told.ends_with(line) == (most > slots)
    expect not run_command(study).stderr.contains("beyond")
  })
}
