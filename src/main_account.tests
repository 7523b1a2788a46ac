// What the command tells of its workers on standard error.
import server/scenarios { run_command }
import ./account { account, totals }
import ./cluster { Scenario }
import ./incidents { Outage, SpeedChange }
import ./main { small_study, with_tool }
import ./network { Conditions }
import ./samples { small_experiment }
import ./worker { Plan }

test "the account tells what happened to the workers" with scenarios {
  with_tool(() => {
    faults = "--crash 0@1ms..20ms --cut 1@30ms..31ms --speed 1=20@40ms"
    account = run_command("--copies 4 --workers 2 --sweeps 4 --rounds 200 {faults}").stderr
    expect account.lines()[1..9] == [
      "    1.000 ms  worker 0 crashes",
      "   12.000 ms  worker 1 places the copies on workers 1 1 1 1",
      "   20.000 ms  worker 0 restarts",
      "   22.000 ms  worker 0 places the copies on workers 0 0 1 1",
      "   30.000 ms  worker 1 is cut off",
      "   31.000 ms  worker 1 is reconnected",
      "   40.000 ms  worker 1 runs at speed 20",
      "   42.000 ms  worker 0 places the copies on workers 1 0 1 1",
    ]
  })
}

test "a lone worker that restarts does the whole run again, and the account has the time"
    with scenarios {
  study = "--side 10 --sweeps 10 --copies 2 --rounds 5"
  with_tool(() => {
    result = run_command("{study} --workers 1 --crash 0@350us..1s --csv")
    expect result.exit_code == 0
    expect result.stdout == """
      round,rung,temperature,copy,energy,magnetization,next_rung
      0,0,1.800000,0,-184,96,0
      0,1,3.000000,1,-68,20,1
      1,0,1.800000,0,-200,100,0
      1,1,3.000000,1,-44,-6,1
      2,0,1.800000,0,-184,96,0
      2,1,3.000000,1,-92,-38,1
      3,0,1.800000,0,-172,92,0
      3,1,3.000000,1,-112,48,1
      4,0,1.800000,0,-192,98,0
      4,1,3.000000,1,-60,14,1

      """

    expect result.stderr.contains("Finished in 1001.000 ms of simulated time")
  })
}

fn news_of_cuts(cuts: Str) -> List<Text> {
  lines = run_command("--copies 4 --sweeps 4 --rounds 200 {cuts}").stderr.lines()
  lines.filter(line => line.contains(" is ")).map(line => "{line.trim()}")
}

test "the account calls a worker cut off for just as long as it is" with scenarios {
  with_tool(() => {
    expect news_of_cuts("--cut 1@10ms --cut 1@20ms..30ms") == ["10.000 ms  worker 1 is cut off"]
    expect news_of_cuts("--cut 1,1@10ms..30ms")
      == ["10.000 ms  worker 1 is cut off", "30.000 ms  worker 1 is reconnected"]
    expect news_of_cuts("--cut 0,1,2,3@10ms..30ms") == []
  })
}

test "the command runs the very faults that it was given" with scenarios {
  plan = Plan { experiment: small_experiment(), rounds: 200, workers: 3 }
  cuts: List<Outage> = [Outage { workers: [2], from: 30ms }]
  scenario = Scenario {
    network: Conditions { seed: 9, latency: 150us, loss: 7, duplicates: 40, cuts },
    speed_changes: [SpeedChange { worker: 1, speed: 2, at: 1ms }],
    crashes: [Outage { workers: [0], from: 3ms, until: 20ms }],
  }

  study = "--start random --side 3 --sweeps 1 --copies 4 --coldest 2 --hottest 8 --rounds 200"
  network = "--network-seed 9 --latency 150us --loss 7 --duplicates 40 --cut 2@30ms"
  with_tool(() => {
    told = run_command("{study} {network} --workers 3 --speed 1=2@1ms --crash 0@3ms..20ms").stderr
    run = cluster.run(plan, scenario)
    expect told == "\n{account(run.log, totals(run), none)}\n"
    expect told.contains("worker 2 is cut off")
  })
}

test "a run that outlasts the simulated clock says so" with scenarios {
  with_tool(() => {
    expect run_command("{small_study} --latency 30000y").stderr
      .contains("Finished in over 36,000 years")
  })
}

test "moving three large grids sends each once or twice" with scenarios {
  with_tool(() => {
    result = run_command("--side 1024 --copies 4 --sweeps 1 --rounds 4 --speed 3=100@250ms --csv")
    expect result.stdout == """
      round,rung,temperature,copy,energy,magnetization,next_rung
      0,0,1.800000,0,-1990820,1018862,0
      0,1,2.134136,1,-1883688,985744,1
      0,2,2.530298,2,-1716232,930090,2
      0,3,3.000000,3,-1503984,852930,3
      1,0,1.800000,0,-1966096,1010560,0
      1,1,2.134136,1,-1814632,960072,1
      1,2,2.530298,2,-1573724,867906,2
      1,3,3.000000,3,-1272248,733574,3
      2,0,1.800000,0,-1958500,1007558,0
      2,1,2.134136,1,-1787776,947348,1
      2,2,2.530298,2,-1499576,825848,2
      2,3,3.000000,3,-1148008,645734,3
      3,0,1.800000,0,-1953564,1005566,0
      3,1,2.134136,1,-1768700,937580,1
      3,2,2.530298,2,-1447612,791576,2
      3,3,3.000000,3,-1076868,574676,3

      """

    last = result.stderr.lines().last() else panic("there's an account")
    expect [3, 4, 5, 6].any(count => last == "Grids sent: {count}, as backups or to new hosts")
  })
}
