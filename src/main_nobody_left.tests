// The command when every worker crashes for good.
import random
import server/scenarios { CommandResult, run_command }
import ./main { most_placed, small_study, with_tool }
import ./samples { SmallFit }

const nobody_left = "tempering: every worker crashed for good before the last round"

test "a run that nobody survives prints no results" with scenarios {
  with_tool(() => {
    stderr =
      List.filled_by(4, id => "    1.000 ms  worker {id} crashes\n").join("") + "{nobody_left}\n"

    expect run_command("{small_study} --crash 0,1,2,3@1ms")
      == CommandResult { exit_code: 1, stderr }
  })
}

test "if nobody survives a trial, no results are printed" with scenarios {
  study = "--side 8 --sweeps 5 --copies 4 --rounds 3 --fit 20 --trial-rounds 2000"
  with_tool(() => {
    stderr = "   50.000 ms  worker 0 crashes\n{nobody_left}\n"
    expect run_command("{study} --workers 1 --crash 0@50ms")
      == CommandResult { exit_code: 1, stderr }
  })
}

test "if nobody survives, the account tells how, and nothing that comes later" with scenarios {
  later = each("", "--speed 1=20@300ms --cut 2@200ms..400ms --crash 0@500ms --fit 60 --csv")
  with_tool(() => {
    stderr = """
        100.000 ms  worker 0 crashes
        112.000 ms  worker 1 places the copies on workers 1 1 2 3 2 1 2 3
        200.000 ms  worker 1 crashes
        200.000 ms  worker 2 crashes
        200.000 ms  worker 3 crashes
      {nobody_left}

      """

    expect run_command("--crash 0@100ms --crash 1,2,3@200ms {later}")
      == CommandResult { exit_code: 1, stderr }
  })
}

test "if nobody survives, the line about slots comes just before the message" with scenarios {
  with_tool(() => {
    expect run_command("--crash 0@100ms --crash 1,2,3@200ms --slots 2").stderr.lines().last_items(3)
      == [
        "  200.000 ms  worker 3 crashes",
        "Went beyond --slots 2: up to 3 copies were placed on one worker.",
        nobody_left,
      ]
  })
}

test "if nobody survives, --csv prints no rows and still has the line about slots" with scenarios {
  with_tool(() => {
    result = run_command("--slots 2 --crash 0@100ms --crash 1,2,3@200ms --csv")
    expect result.exit_code == 1 and result.stdout == ""
    expect result.stderr.contains(
      "Went beyond --slots 2: up to 3 copies were placed on one worker."
    )
  })
}

test "a run that nobody survives has the account of one whose workers come back, up to then" (
  seed: u64,
  wanted: SmallFit?,
  has_slots: Bool,
  is_csv: Bool,
) with scenarios {
  // One copy's sweeps take 20 ms, so the run can't be over before the last crash.
  var rng = random.new(seed), study = "--side 10 --sweeps 10 --copies 4 --rounds 200"
  if has_slots { study.add(" --slots 1") }
  if is_csv { study.add(" --csv") }
  if wanted is some(fit) { study.add(" {fit.options()}") }

  // These come before, between and after the crashes that last, and some at the same moment.
  for _ in 0..rng.below(6) {
    from = rng.below(30)
    period = "{rng.below(4)}@{from}ms..{from + rng.between(1, 8)}ms"
    incidents = ["--crash {period}", "--cut {period}", "--speed {rng.below(4)}=1@{from}ms"]
    study.add(" {incidents[rng.below(3)]}")
  }

  var for_good = "", for_an_hour = ""
  for id in 0..4 {
    crash = " --crash {id}@{rng.below(20)}ms"
    for_good.add(crash)
    for_an_hour.add("{crash}..1h")
  }

  with_tool(() => {
    whole = run_command(study + for_an_hour).stderr.lines().map(line => "{line}\n")
    first = whole.find_where(line => line.contains(" ms  worker ")) else panic("some crashed")
    last = whole.find_last_where(line => line.ends_with(" crashes\n")) else panic("some crashed")
    var stderr = whole[first..=last].join("")
    most = most_placed(stderr)
    if has_slots and most > 1 {
      stderr.add("Went beyond --slots 1: up to {most} copies were placed on one worker.\n")
    }

    stderr.add("{nobody_left}\n")
    expect run_command(study + for_good) == CommandResult { exit_code: 1, stderr }
  })
}
