// What --csv leaves out of standard output, and puts on standard error.
import server/scenarios { run_command }
import ./main { with_tool }
import ./samples { FewCopies, SmallFit }

test "the CSV of a fitted run has the real run alone" with scenarios {
  study = "--temperatures 1.5,4 --side 4 --sweeps 2 --rounds 3"
  with_tool(() => {
    expect run_command("{study} --fit 50 --trial-rounds 20 --csv").stdout == """
      round,rung,temperature,copy,energy,magnetization,next_rung
      0,0,1.500000,0,-32,16,1
      0,1,2.125000,1,-32,16,0
      0,2,2.750000,2,-24,14,2
      0,3,3.375000,3,-4,2,3
      0,4,4.000000,4,-16,8,4
      1,0,1.500000,1,-32,16,0
      1,1,2.125000,0,-32,16,1
      1,2,2.750000,2,-4,6,2
      1,3,3.375000,3,-24,-14,4
      1,4,4.000000,4,-12,10,3
      2,0,1.500000,1,-32,16,1
      2,1,2.125000,0,-24,14,0
      2,2,2.750000,2,-12,10,3
      2,3,3.375000,4,-24,14,2
      2,4,4.000000,3,-20,-12,4

      """
  })
}

test "with --csv, standard error says that a fit fell short" with scenarios {
  study = "--side 8 --copies 3 --sweeps 2 --rounds 3 --fit 60 --trial-rounds 40 --max-copies 4"
  with_tool(() => {
    result = run_command("{study} --csv")
    expect result.exit_code == 0
    expect result.stdout == """
      round,rung,temperature,copy,energy,magnetization,next_rung
      0,0,1.800000,0,-128,64,0
      0,1,2.324000,1,-88,52,1
      0,2,2.662000,2,-100,52,3
      0,3,3.000000,3,-76,44,2
      1,0,1.800000,0,-120,62,0
      1,1,2.324000,1,-104,56,2
      1,2,2.662000,3,-96,54,1
      1,3,3.000000,2,-88,52,3
      2,0,1.800000,0,-128,64,0
      2,1,2.324000,3,-112,60,1
      2,2,2.662000,1,-60,36,3
      2,3,3.000000,2,-80,50,2

      """

    expect result.stderr.lines()[..3] == [
      "Fit fell short in 2 trials: --temperatures 1.800,2.324,2.662,3.000",
      "Too few rounds to tell whether the rungs have settled.",
      "",
    ]
  })
}

test "with --csv, standard error names the rungs that rarely swap" with scenarios {
  with_tool(() => {
    result = run_command("--temperatures 1.5,2.269,4 --sweeps 2 --rounds 30 --csv")
    expect result.exit_code == 0 and result.stdout.lines().size == 91
    expect result.stdout.ends_with("\n29,1,2.269000,1,-360,188,1\n29,2,4.000000,2,-152,-18,2\n")
    expect result.stderr.lines()
      .has("Rungs that rarely swap up: 0, 1. Add temperatures, or use --fit.")
  })
}

test "with --csv, standard error names the rungs that have not settled" with scenarios {
  with_tool(() => {
    result = run_command("--seed 2 --side 6 --copies 3 --rounds 21 --sweeps 3 --warmup 1 --csv")
    expect result.exit_code == 0
    expect result.stdout == """
      round,rung,temperature,copy,energy,magnetization,next_rung
      0,0,1.800000,0,-64,34,0
      0,1,2.323790,1,-44,28,1
      0,2,3.000000,2,-60,32,2
      1,0,1.800000,0,-72,36,0
      1,1,2.323790,1,-24,16,1
      1,2,3.000000,2,-12,10,2
      2,0,1.800000,0,-72,36,0
      2,1,2.323790,1,-56,32,1
      2,2,3.000000,2,-36,16,2
      3,0,1.800000,0,-64,34,0
      3,1,2.323790,1,-60,32,1
      3,2,3.000000,2,-8,-8,2
      4,0,1.800000,0,-60,32,0
      4,1,2.323790,1,-36,22,1
      4,2,3.000000,2,-16,6,2
      5,0,1.800000,0,-72,36,0
      5,1,2.323790,1,-64,34,2
      5,2,3.000000,2,-44,-20,1
      6,0,1.800000,0,-72,36,0
      6,1,2.323790,2,-44,-24,1
      6,2,3.000000,1,-20,18,2
      7,0,1.800000,0,-64,34,0
      7,1,2.323790,2,-72,-36,1
      7,2,3.000000,1,-56,32,2
      8,0,1.800000,0,-48,28,1
      8,1,2.323790,2,-64,-34,0
      8,2,3.000000,1,-40,24,2
      9,0,1.800000,2,-72,-36,0
      9,1,2.323790,0,-56,32,1
      9,2,3.000000,1,-48,28,2
      10,0,1.800000,2,-72,-36,1
      10,1,2.323790,0,-72,36,0
      10,2,3.000000,1,-56,28,2
      11,0,1.800000,0,-64,34,0
      11,1,2.323790,2,-60,-32,1
      11,2,3.000000,1,-12,8,2
      12,0,1.800000,0,-72,36,0
      12,1,2.323790,2,-56,-32,1
      12,2,3.000000,1,-36,-24,2
      13,0,1.800000,0,-64,34,0
      13,1,2.323790,2,-60,-32,1
      13,2,3.000000,1,-16,-18,2
      14,0,1.800000,0,-72,36,0
      14,1,2.323790,2,-48,-28,1
      14,2,3.000000,1,-24,-8,2
      15,0,1.800000,0,-60,32,0
      15,1,2.323790,2,-72,-36,1
      15,2,3.000000,1,-28,2,2
      16,0,1.800000,0,-72,36,1
      16,1,2.323790,2,-72,-36,0
      16,2,3.000000,1,-32,14,2
      17,0,1.800000,2,-72,-36,0
      17,1,2.323790,0,-56,32,1
      17,2,3.000000,1,-40,22,2
      18,0,1.800000,2,-72,-36,0
      18,1,2.323790,0,-56,30,1
      18,2,3.000000,1,-20,18,2
      19,0,1.800000,2,-72,-36,0
      19,1,2.323790,0,-56,32,1
      19,2,3.000000,1,-8,-6,2
      20,0,1.800000,2,-64,-34,0
      20,1,2.323790,0,-60,32,1
      20,2,3.000000,1,-20,2,2

      """

    expect result.stderr.contains("Rungs that have not settled: 1. Try more --rounds or --sweeps.")
  })
}

// The lines below the heading that aren't part of a table. So a new kind of warning is one too.
fn remarks_in(stdout: Str) -> Text {
  var found = ""
  for line in stdout.lines()[1..] {
    is_in_table = ["Measurements", "Journeys", "rung", "copy", " "].any(s => line.starts_with(s))
    if not is_in_table and not line.is_empty() { found.add("{line}\n") }
  }

  found
}

type FewRounds = Int where 1 <= it <= 50

test "--csv moves all that's said beside the tables to standard error, and hides none of it" (
  seed: u64,
  copies: FewCopies,
  rounds: FewRounds,
  warmup: u8?,
  wanted: SmallFit?,
) with scenarios {
  var study = "--seed {seed} --side 6 --sweeps 1 --start random --coldest 1 --hottest 4"
  study.add(" --copies {copies} --rounds {rounds}")
  if warmup is some(drawn) { study.add(" --warmup {Int(drawn) % rounds}") }
  if wanted is some(fit) { study.add(" {fit.options()}") }

  with_tool(() => {
    tables = run_command(study)
    expect tables.exit_code == 0 and tables.stderr.starts_with("\n")
    expect run_command("{study} --csv").stderr == remarks_in(tables.stdout) + tables.stderr
  })
}
