// The command on runs that may be too short: how the grids start, and the warnings.
import server/scenarios { run_command }
import ./main { with_tool }

const short_study = "--seed 3 --side 32 --copies 8 --rounds 300 --sweeps 2 --coldest 1"

data Row { temperature: F64, magnetization: F64, susceptibility: F64 }

// Reads a rung's row of the measurement table.
fn measured(stdout: Str, rung: Int) -> Row {
  numbers = stdout.lines()[4 + rung].words().filter_map(word => word.to_float())
  Row { temperature: numbers[1], magnetization: numbers[3], susceptibility: numbers[5] }
}

test "a short run of a large grid shows no false peak" with scenarios {
  with_tool(() => {
    found = measured(run_command(short_study).stdout, 4)
    expect found.temperature == 1.8734 and 0.1 < found.susceptibility < 0.3
  })
}

test "the start is ordered unless another is asked for" with scenarios {
  with_tool(() => {
    expect run_command(short_study).stdout == """
      8 copies of a 32 x 32 grid, 300 rounds of 2 sweeps, seed 3, ordered start

      Measurements per spin, after 30 rounds of warm-up
      rung  temperature   energy  magnetization  heat capacity  susceptibility  swaps up
         0       1.0000  -1.9977         0.9994         0.0181          0.0012       50%
         1       1.1699  -1.9907         0.9976         0.0565          0.0044       29%
         2       1.3687  -1.9730         0.9927         0.1265          0.0142       16%
         3       1.6013  -1.9292         0.9798         0.2579          0.0454        4%
         4       1.8734  -1.8237         0.9452         0.4337          0.1202        0%
         5       2.1918  -1.5675         0.8141         1.2186          1.5931        0%
         6       2.5643  -1.0300         0.1417         0.6298          3.2225        1%
         7       3.0000  -0.8148         0.0930         0.4033          1.6364         -
      Rungs that rarely swap up: 3, 4, 5, 6. Add temperatures, or use --fit.

      Journeys, from ▁ (coldest) to █ (hottest)
      copy  last rung  swaps  round trips  rung over time
         0          2     58            0  ▁▃▁▂▁▁▁▂▃▁▂▂▂▃▄▄▄▄▄▄▂▂▂▁▄▄▅▅▅▅▅▅▅▅▅▄▄▃▂▂▁▂▁▂▃▃▂▃
         1          4     83            0  ▂▁▃▁▂▂▂▁▁▂▁▁▁▂▁▃▁▂▁▂▄▄▃▃▃▁▃▂▁▁▁▂▂▂▃▂▁▂▃▁▂▃▄▄▄▄▄▅
         2          3     47            0  ▃▂▂▃▄▃▃▃▂▃▃▃▄▄▃▂▂▃▂▁▁▁▅▅▅▅▄▃▂▃▃▁▃▄▄▅▅▅▅▅▅▅▅▅▅▅▅▄
         3          1     48            0  ▄▄▄▄▃▄▄▄▅▅▅▅▅▅▅▅▅▅▅▅▅▅▄▄▁▃▂▄▄▄▄▄▄▃▂▃▃▁▁▃▃▁▂▁▁▂▁▂
         4          0     60            0  ▅▅▅▅▅▅▅▅▄▄▄▄▃▁▂▁▃▁▃▃▃▃▁▂▂▂▁▁▃▂▂▃▁▁▁▁▂▄▄▄▄▄▃▃▂▁▃▁
         5          5      0            0  ▆▆▆▆▆▆▆▆▆▆▆▆▆▆▆▆▆▆▆▆▆▆▆▆▆▆▆▆▆▆▆▆▆▆▆▆▆▆▆▆▆▆▆▆▆▆▆▆
         6          7      1            0  ▇▇▇▇▇▇▇▇▇▇▇▇████████████████████████████████████
         7          6      1            0  ████████████▇▇▇▇▇▇▇▇▇▇▇▇▇▇▇▇▇▇▇▇▇▇▇▇▇▇▇▇▇▇▇▇▇▇▇▇

      """
  })
}

type LargeSide = Int where 24 <= it <= 40
type ShortRun = Int where 30 <= it <= 60

test "by default, even a short run finds the exact magnetization well below the transition" (
  seed: u64,
  side: LargeSide,
  rounds: ShortRun,
) with scenarios {
  with_tool(() => {
    ladder = "--copies 4 --coldest 1.1 --hottest 3"
    stdout = run_command("--seed {seed} --side {side} --rounds {rounds} --sweeps 1 {ladder}").stdout
    for rung in 0..2 {
      found = measured(stdout, rung)

      // Yang's solution for an infinite grid, whose susceptibility here is under 0.04. The margins
      // allow for the noise in so few rounds, and domains go far beyond them.
      exact = (1.0 - (2.0 / found.temperature).sinh().powi(-4)).pow(0.125)
      expect (found.magnetization - exact).abs() < 0.1 and found.susceptibility < 2.0
    }
  })
}

test "a false peak comes with a warning, whatever happens to the workers" with scenarios {
  faults = each("", "--workers 3 --crash 0@20ms..60ms --crash 2@90ms --loss 10")
  with_tool(() => {
    result = run_command("{short_study} --start random {faults}")
    expect result.exit_code == 0
    expect result.stdout == """
      8 copies of a 32 x 32 grid, 300 rounds of 2 sweeps, seed 3, random start

      Measurements per spin, after 30 rounds of warm-up
      rung  temperature   energy  magnetization  heat capacity  susceptibility  swaps up
         0       1.0000  -1.9957         0.9969         0.1388          0.2322       50%
         1       1.1699  -1.9885         0.9949         0.1450          0.2253       30%
         2       1.3687  -1.9674         0.9811         0.4195          1.4795       15%
         3       1.6013  -1.9192         0.9654         0.6887          1.9710        2%
         4       1.8734  -1.7843         0.8011         2.6193         52.0764        1%
         5       2.1918  -1.3873         0.2675         1.4266         19.5896        0%
         6       2.5643  -1.0299         0.1411         0.6262          3.2446        1%
         7       3.0000  -0.8148         0.0930         0.4033          1.6364         -
      Rungs that have not settled: 0, 1, 2, 3, 4. Try more --rounds or --sweeps.
      Rungs that rarely swap up: 3, 4, 5, 6. Add temperatures, or use --fit.

      Journeys, from ▁ (coldest) to █ (hottest)
      copy  last rung  swaps  round trips  rung over time
         0          3     55            0  ▁▄▅▆▆▆▆▆▆▆▆▆▅▅▅▅▅▅▅▅▅▅▄▃▃▁▃▂▁▁▂▂▂▂▃▂▁▂▃▁▂▃▄▄▄▄▄▄
         1          5      6            0  ▂▁▃▄▄▅▅▅▅▅▅▅▆▆▆▆▆▆▆▆▆▆▆▆▆▆▆▆▆▆▆▆▆▆▆▆▆▆▆▆▆▆▆▆▆▆▆▆
         2          2     52            0  ▃▂▂▂▂▂▂▁▂▃▃▃▄▄▃▂▁▂▁▂▄▄▂▁▄▄▅▅▅▅▅▅▅▅▅▅▄▃▂▂▁▂▁▂▃▃▂▃
         3          1     72            0  ▄▃▁▁▁▁▁▂▁▂▁▂▂▃▄▄▄▄▄▄▂▂▅▅▅▅▄▃▂▃▃▁▃▄▂▃▃▁▁▃▃▁▂▁▁▂▁▂
         4          4     50            0  ▅▆▆▅▅▃▃▃▃▁▂▁▁▂▂▃▃▁▃▁▁▁▃▄▂▃▁▁▃▂▁▄▄▃▄▄▅▅▅▅▅▅▅▅▅▅▅▅
         5          0     59            0  ▆▅▄▃▃▄▄▄▄▄▄▄▃▁▁▁▂▃▂▃▃▃▁▂▁▂▂▄▄▄▄▃▁▁▁▁▂▄▄▄▄▄▃▃▂▁▃▁
         6          7      1            0  ▇▇▇▇▇▇▇▇▇▇▇▇████████████████████████████████████
         7          6      1            0  ████████████▇▇▇▇▇▇▇▇▇▇▇▇▇▇▇▇▇▇▇▇▇▇▇▇▇▇▇▇▇▇▇▇▇▇▇▇

      """
  })
}

test "19 rounds after the warm-up are too few to check, and 20 are enough" with scenarios {
  study = "--seed 2 --side 6 --copies 3 --rounds 21 --sweeps 3"
  with_tool(() => {
    expect run_command("{study} --warmup 2").stdout == """
      3 copies of a 6 x 6 grid, 21 rounds of 3 sweeps, seed 2, ordered start

      Measurements per spin, after 2 rounds of warm-up
      rung  temperature   energy  magnetization  heat capacity  susceptibility  swaps up
         0       1.8000  -1.8713         0.9620         0.3503          0.0653       30%
         1       2.3238  -1.6374         0.8830         0.4491          0.1605       11%
         2       3.0000  -0.8187         0.4415         0.6769          0.7426         -
      Too few rounds to tell whether the rungs have settled.

      Journeys, from ▁ (coldest) to █ (hottest)
      copy  last rung  swaps  round trips  rung over time
         0          1      3            0  ▁▁▁▁▁▁▁▁▁▅▅▁▁▁▁▁▁▅▅▅▅▅
         1          2      1            0  ▅▅▅▅▅▅████████████████
         2          0      4            0  ██████▅▅▅▁▁▅▅▅▅▅▅▁▁▁▁▁

      """

    expect run_command("{study} --warmup 1").stdout == """
      3 copies of a 6 x 6 grid, 21 rounds of 3 sweeps, seed 2, ordered start

      Measurements per spin, after 1 round of warm-up
      rung  temperature   energy  magnetization  heat capacity  susceptibility  swaps up
         0       1.8000  -1.8778         0.9639         0.3416          0.0634       30%
         1       2.3238  -1.5889         0.8611         0.7251          0.2941       10%
         2       3.0000  -0.7944         0.4333         0.6878          0.7207         -
      Rungs that have not settled: 1. Try more --rounds or --sweeps.

      Journeys, from ▁ (coldest) to █ (hottest)
      copy  last rung  swaps  round trips  rung over time
         0          1      3            0  ▁▁▁▁▁▁▁▁▁▅▅▁▁▁▁▁▁▅▅▅▅▅
         1          2      1            0  ▅▅▅▅▅▅████████████████
         2          0      4            0  ██████▅▅▅▁▁▅▅▅▅▅▅▁▁▁▁▁

      """
  })
}

test "rare swaps are named after 20 measured rounds, and not after 19 or in the CSV"
    with scenarios {
  study = "--side 16 --copies 2 --sweeps 1 --coldest 1 --hottest 9 --rounds 21"
  warning = "Rungs that rarely swap up: 0. Add temperatures, or use --fit."
  with_tool(() => {
    expect run_command("{study} --warmup 1").stdout.contains(warning)
    expect not run_command("{study} --warmup 2").stdout.contains("rarely")
    expect not run_command("{study} --warmup 1 --csv").stdout.contains("rarely")
  })
}
