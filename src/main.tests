// These tests run the real main on a simulated machine.
import server/scenarios { CommandResult, run_command }

const small = "--side 4 --copies 3 --sweeps 2 --rounds 12"

fn with_tool(scene: fn()) { scenarios.run(main, autostart: false, scene) }

test "the results depend on the seed, and not on the workers" with scenarios {
  with_tool(() => {
    alone = run_command("{small} --workers 1")
    shared = run_command("{small} --workers 3 --latency 3ms --network-seed 9")
    expect alone.exit_code == 0 and shared.exit_code == 0
    expect alone.stdout == shared.stdout and alone.stderr != shared.stderr
    expect run_command("{small} --seed 2").stdout.lines()[1..] != alone.stdout.lines()[1..]
  })
}

fn expect_refusal(arguments: Str, reason: Str) {
  result = run_command(arguments)
  expect result.exit_code == 2 and result.stdout == "" and result.stderr.contains(reason)
}

test "an impossible experiment is refused" with scenarios {
  with_tool(() => {
    expect_refusal("--copies 1", "--copies")
    expect_refusal("--side 1", "--side")
    expect_refusal("--rounds 0", "--rounds")
    expect_refusal("--workers 0", "--workers")
    expect_refusal("--coldest 0", "--coldest")
    expect_refusal("--coldest 3", "--coldest has to be below --hottest")
    expect_refusal("--warmup 1000", "--warmup has to be less than --rounds")
    expect_refusal("--latency=-1ms", "--latency has to be a length of time")
  })
}
