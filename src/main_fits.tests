// The command with --fit.
import server/scenarios { run_command }
import ./main { expect_refusal, growing_fit, with_tool }
import ./samples { FewCopies, SmallFit }

test "a fitted run prints the same tables, whatever happens to the workers" with scenarios {
  faults = each(
    "",
    "--workers 3 --crash 0,1,2@70ms..75ms --crash 0@150ms..260ms --cut 2@200ms..330ms "
      + "--crash 1@380ms --speed 2=3@100ms --loss 3 --duplicates 10",
  )

  with_tool(() => {
    result = run_command("{growing_fit} --rounds 120 --warmup 30 {faults}")
    expect result.exit_code == 0
    expect result.stdout == """
      8 copies of a 12 x 12 grid, 120 rounds of 3 sweeps, seed 1, ordered start
      Fitted in 4 trials: --temperatures 1.500,1.895,2.093,2.291,2.442,2.593,2.895,3.500

      Measurements per spin, after 30 rounds of warm-up
      rung  temperature   energy  magnetization  heat capacity  susceptibility  swaps up
         0       1.5000  -1.9534         0.9870         0.2171          0.0283       24%
         1       1.8950  -1.8185         0.9435         0.4038          0.1123       51%
         2       2.0930  -1.6861         0.8761         0.9241          1.0636       31%
         3       2.2910  -1.4216         0.7113         1.3471          2.3723       53%
         4       2.4420  -1.2410         0.5491         1.3419          3.5437       60%
         5       2.5930  -1.0753         0.3997         1.0629          3.1980       44%
         6       2.8950  -0.8386         0.2383         0.4616          1.3563       38%
         7       3.5000  -0.6685         0.1650         0.2388          0.6927         -
      Rungs that have not settled: 2. Try more --rounds or --sweeps.

      Journeys, from ▁ (coldest) to █ (hottest)
      copy  last rung  swaps  round trips  rung over time
         0          0     50            1  ▁▁▂▂▃▂▂▄▆▄▆██▆███▅▆█▇▅▄▃▆▅▄▄▆▆▆▃▃▃▃▃▂▃▂▃▁▁▁▂▁▁▁▁
         1          5     42            0  ▂▃▃▃▂▃▃▂▂▂▂▅▇▇▅▆▇██▇█▇██▇▇████▇▇▇▆▆███▇▆██▇▇▇▆▆▆
         2          4     44            0  ▃▂▁▁▁▁▁▁▁▁▁▁▁▂▂▅▄▆▅▆▃▂▃▄▃▃▃▃▁▁▃▅▄▄▄▂▄▇█▇▄▅▆▅▄▃▄▅
         3          1     48            0  ▄▅▆▇▄▅▇▇█▇▇▄▄▅▄▂▃▂▃▃▄▄▆▅▅▆▅▇▅▃▂▂▁▁▁▁▁▂▃▂▂▂▃▃▃▄▃▂
         4          6     46            0  ▅▆▅▅▆▄▆▅▅▆▅▆▅▃▃▃▅▄▄▅▅▆▅▆▄▄▇▆▇▇█████▇▇▆▆█▇▇████▅▇
         5          2     39            0  ▆▄▄▄▅▆▄▃▃▃▄▃▂▁▁▁▁▁▂▂▂▃▂▁▂▂▂▂▃▂▁▁▂▂▂▄▃▁▁▁▃▃▂▁▂▂▂▃
         6          3     51            0  ▇█▇▆▇▇▅▆▄▅▃▂▃▄▆▄▂▃▁▁▁▁▁▂▁▁▁▁▂▅▄▄▆▇▇▅▅▄▅▄▆▄▄▄▅▅▇▄
         7          7     42            0  █▇██████▇██▇▆█▇▇▆▇▇▄▆█▇▇██▆▅▄▄▅▆▅▅▅▆▆▅▄▅▅▆▅▆▆▇██

      """
  })
}

test "a fit that runs out of room falls short" with scenarios {
  study = "--temperatures 1,2.001,3,6 --side 16 --sweeps 2 --rounds 40 --start random"
  with_tool(() => {
    result = run_command("{study} --fit 30 --trial-rounds 30 --max-copies 6")
    expect result.exit_code == 0
    expect result.stdout == """
      6 copies of a 16 x 16 grid, 40 rounds of 2 sweeps, seed 1, random start
      Fit fell short in 2 trials: --temperatures 1.000,1.500,2.001,2.500,3.000,6.000

      Measurements per spin, after 4 rounds of warm-up
      rung  temperature   energy  magnetization  heat capacity  susceptibility  swaps up
         0       1.0000  -1.9983         0.9996         0.0131          0.0008       22%
         1       1.5000  -1.9184         0.9427         1.1884          4.0179       11%
         2       2.0010  -1.6749         0.8270         2.0880          4.9538        0%
         3       2.5000  -1.2708         0.6163         1.5778          2.5846        6%
         4       3.0000  -0.8069         0.1552         0.2636          1.0915        0%
         5       6.0000  -0.3563         0.0664         0.0508          0.1000         -
      Rungs that have not settled: 1, 2. Try more --rounds or --sweeps.
      Rungs that rarely swap up: 2, 3, 4. Add temperatures, or use --fit.

      Journeys, from ▁ (coldest) to █ (hottest)
      copy  last rung  swaps  round trips  rung over time
         0          0      4            0  ▁▁▁▁▁▁▁▁▁▁▁▁▁▂▂▂▂▂▂▁▁▂▂▂▂▂▂▂▂▂▂▁▁▁▁▁▁▁▁▁▁
         1          1      2            0  ▂▂▂▂▂▂▄▄▄▄▄▄▄▄▄▄▄▄▄▄▄▄▄▄▄▄▄▄▄▄▄▄▄▄▄▄▄▄▂▂▂
         2          2      6            0  ▄▄▄▄▄▄▂▂▂▂▂▂▂▁▁▁▁▁▁▂▂▁▁▁▁▁▁▁▁▁▁▂▂▂▂▂▂▂▄▄▄
         3          3      2            0  ▅▅▇▇▇▇▅▅▅▅▅▅▅▅▅▅▅▅▅▅▅▅▅▅▅▅▅▅▅▅▅▅▅▅▅▅▅▅▅▅▅
         4          4      2            0  ▇▇▅▅▅▅▇▇▇▇▇▇▇▇▇▇▇▇▇▇▇▇▇▇▇▇▇▇▇▇▇▇▇▇▇▇▇▇▇▇▇
         5          5      0            0  █████████████████████████████████████████

      """
  })
}

test "a ladder that starts longer than --max-copies is kept whole, and falls short" with scenarios {
  study = "--seed 2 --side 6 --copies 4 --sweeps 3 --rounds 6"
  with_tool(() => {
    result = run_command("{study} --fit 90 --trial-rounds 20 --max-copies 2")
    expect result.exit_code == 0
    expect result.stdout == """
      4 copies of a 6 x 6 grid, 6 rounds of 3 sweeps, seed 2, ordered start
      Fit fell short in 1 trial: --temperatures 1.800,2.134,2.530,3.000

      Measurements per spin, after 0 rounds of warm-up
      rung  temperature   energy  magnetization  heat capacity  susceptibility  swaps up
         0       1.8000  -1.8704         0.9630         0.2020          0.0343       67%
         1       2.1340  -1.6111         0.8889         0.7076          0.1388       33%
         2       2.5300  -1.2222         0.7130         0.4629          0.0939       33%
         3       3.0000  -0.9074         0.5741         0.2209          0.2428         -
      Too few rounds to tell whether the rungs have settled.

      Journeys, from ▁ (coldest) to █ (hottest)
      copy  last rung  swaps  round trips  rung over time
         0          0      2            0  ▁▃▃▁▁▁▁
         1          2      3            0  ▃▁▁▃▃▃▆
         2          3      1            0  ▆▆▆████
         3          1      2            0  ███▆▆▆▃

      """
  })
}

test "a fit whose weak neighbors are 0.001 apart falls short" with scenarios {
  study = "--coldest 2.3 --hottest 2.302 --copies 6 --side 16 --sweeps 1 --rounds 10"
  with_tool(() => {
    expect run_command("{study} --fit 100 --trial-rounds 300").stdout == """
      3 copies of a 16 x 16 grid, 10 rounds of 1 sweep, seed 1, ordered start
      Fit fell short in 1 trial: --temperatures 2.300,2.301,2.302

      Measurements per spin, after 1 round of warm-up
      rung  temperature   energy  magnetization  heat capacity  susceptibility  swaps up
         0       2.3000  -1.6406         0.8898         0.7378          0.1803      100%
         1       2.3010  -1.6024         0.8672         0.4253          0.1841      100%
         2       2.3020  -1.5156         0.8290         1.6276          0.5859         -
      Too few rounds to tell whether the rungs have settled.

      Journeys, from ▁ (coldest) to █ (hottest)
      copy  last rung  swaps  round trips  rung over time
         0          1      7            1  ▁▅██▅▁▁▅██▅
         1          2      7            1  ▅▁▁▅██▅▁▁▅█
         2          0      6            1  ██▅▁▁▅██▅▁▁

      """
  })
}

test "a fitted ladder that's given back prints the same, but for the line about the fit" (
  seed: u64,
  copies: FewCopies,
  wanted: SmallFit,
) with scenarios {
  study = "--seed {seed} --side 4 --sweeps 1 --rounds 25"
  fit = "--copies {copies} --coldest 1 --hottest 6 {wanted.options()}"
  with_tool(() => {
    fitted = run_command("{study} {fit}").stdout
    line = fitted.lines()[1]
    (_, some(ladder)) = line.cut(':') else panic("the line has the ladder")
    expect run_command("{study}{ladder}").stdout == fitted.replace("{line}\n", "")
    expect run_command("{study}{ladder} --csv").stdout == run_command("{study} {fit} --csv").stdout
  })
}

test "a wrong fit is refused, and so are its options without it" with scenarios {
  with_tool(() => {
    for goal in ["0", "101", "2.5", "25%"] { expect_refusal("--fit {goal}", "--fit") }
    expect_refusal("--fit 20 --trial-rounds 1", "--trial-rounds")
    expect_refusal("--fit 20 --max-copies 1", "--max-copies")
    expect_refusal("--fit 20 --max-copies 1000001", "--max-copies")
    expect_refusal("--trial-rounds 200", "--trial-rounds needs --fit")
    expect_refusal("--max-copies 100", "--max-copies needs --fit")
  })
}
