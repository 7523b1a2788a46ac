// These tests run the real main on a simulated machine.
import random
import server/scenarios { CommandResult, run_command }
import ./cluster { Scenario }
import ./incidents { Outage, SpeedChange }
import ./network { Conditions }
import ./samples { FewCopies, SmallFit, small_experiment }
import ./worker { Plan }

const small_study = "--side 4 --copies 3 --sweeps 2 --rounds 12"

// Its fit takes four trials to grow from three copies to eight.
pub const growing_fit = "--side 12 --copies 3 --coldest 1.5 --hottest 3.5 --sweeps 3 --fit 25"

const nobody_left = "tempering: every worker crashed for good before the last round"

pub fn with_tool(scene: fn()) { scenarios.run(main, autostart: false, scene) }

test "the results depend on the seed, and not on the workers" with scenarios {
  study = "{small_study} --start {each("ordered", "random")}"
  with_tool(() => {
    alone = run_command("{study} --workers 1")
    shared = run_command(
      "{study} --workers 3 --speed 1=1 --crash 0@20ms --latency 3ms --loss 20 --duplicates 20 --network-seed 9"
    )
    expect alone.exit_code == 0 and shared.exit_code == 0
    expect alone.stdout == shared.stdout and alone.stderr != shared.stderr
    expect run_command("{study} --seed 2").stdout.lines()[1..] != alone.stdout.lines()[1..]
  })
}

pub fn expect_refusal(arguments: Str, reason: Str) {
  result = run_command(arguments)
  expect result.exit_code == 2 and result.stdout == "" and result.stderr.contains(reason)
}

test "an impossible experiment is refused" with scenarios {
  with_tool(() => {
    expect_refusal("--copies 1", "--copies")
    expect_refusal("--side 1", "--side")
    expect_refusal("--start cold", "--start")
    expect_refusal("--rounds 0", "--rounds")
    expect_refusal("--workers 0", "--workers")
    expect_refusal("--coldest 0", "--coldest")
    expect_refusal("--coldest 3", "--coldest has to be below --hottest")
    expect_refusal("--warmup 1000", "--warmup has to be less than --rounds")
    expect_refusal("--speed 4=20", "--speed names a worker that doesn't exist")
    expect_refusal("--speed 1=0", "2=40@300ms")
    expect_refusal("--crash 0,4@1s", "--crash names a worker that doesn't exist")
    expect_refusal("--crash 0@2s..1s", "with an end after its start")
    expect_refusal("--cut 4@1s", "--cut names a worker that doesn't exist")
    expect_refusal("--loss 101", "--loss")
    expect_refusal("--latency=-1ms", "--latency has to be a length of time")
  })
}

test "a short run prints its tables, or its CSV" with scenarios {
  short = "--side 4 --copies 3 --sweeps 2 --rounds 4 --warmup 1 --start random"
  with_tool(() => {
    expect run_command(short).stdout == """
      3 copies of a 4 x 4 grid, 4 rounds of 2 sweeps, seed 1, random start

      Measurements per spin, after 1 round of warm-up
      rung  temperature   energy  magnetization  heat capacity  susceptibility  swaps up
         0       1.8000  -1.7500         0.9167         0.6173          0.1235      100%
         1       2.3238  -1.6667         0.6667         0.6584          1.5301       50%
         2       3.0000  -0.9167         0.5417         0.0988          0.2407         -
      Too few rounds to tell whether the rungs have settled.

      Journeys, from ▁ (coldest) to █ (hottest)
      copy  last rung  swaps  round trips  rung over time
         0          2      2            0  ▁▅███
         1          1      2            0  ▅▁▁▅▅
         2          0      2            0  ██▅▁▁

      """

    expect run_command("{short} --csv").stdout == """
      round,rung,temperature,copy,energy,magnetization,next_rung
      0,0,1.800000,0,-8,6,1
      0,1,2.323790,1,-32,16,0
      0,2,3.000000,2,-12,-8,2
      1,0,1.800000,1,-32,16,0
      1,1,2.323790,0,-16,0,2
      1,2,3.000000,2,-12,-10,1
      2,0,1.800000,1,-20,12,1
      2,1,2.323790,2,-32,-16,0
      2,2,3.000000,0,-12,4,2
      3,0,1.800000,2,-32,-16,0
      3,1,2.323790,1,-32,16,1
      3,2,3.000000,0,-20,12,2

      """
  })
}

test "a longer run has round trips, and pictures that sample its rounds" with scenarios {
  with_tool(() => {
    expect run_command("--side 4 --copies 4 --sweeps 3 --rounds 69 --start random").stdout == """
      4 copies of a 4 x 4 grid, 69 rounds of 3 sweeps, seed 1, random start

      Measurements per spin, after 6 rounds of warm-up
      rung  temperature   energy  magnetization  heat capacity  susceptibility  swaps up
         0       1.8000  -1.9048         0.9663         0.2785          0.1244       69%
         1       2.1341  -1.6825         0.8810         0.8797          0.3512       58%
         2       2.5303  -1.3532         0.7619         0.6676          0.3786       59%
         3       3.0000  -1.0198         0.6270         0.5266          0.3981         -
      Rungs that have not settled: 0. Try more --rounds or --sweeps.

      Journeys, from ▁ (coldest) to █ (hottest)
      copy  last rung  swaps  round trips  rung over time
         0          0     30            4  ▁▃▆██▆▆▃▁▃▃▁▁▃▆███▃▁▃▃▃▁▁▁▆████████▆▆▃▁▃▆█▆██▃▁▁
         1          2     37            3  ▃▁▁▃▁▁▁▆█▆▆▆█▆▃▁▁▁▆▆██▆▆▃▆█▆▁▁▁▃▆▃▁▃▃▁▃██▃▁▁▁▆█▆
         2          3     31            1  ▆██▆▆▃▃▁▃▁▁▃▃██▆▆▆██▆▆████▃▃▆▆▃▁▁▆▆▁▁▆▆▁▁▁▃▃▆█▆█
         3          1     34            2  █▆▃▁▃███▆███▆▁▁▃▃▃▁▃▁▁▁▃▆▃▁▁▃▃▆▆▃▁▃████▆▃▆█▆▃▁▃▃

      """
  })
}

test "the two starts give different records" with scenarios {
  tiny = "--seed 1 --side 4 --copies 3 --rounds 3 --sweeps 1 --csv"
  with_tool(() => {
    expect run_command("{tiny} --start ordered").stdout == """
      round,rung,temperature,copy,energy,magnetization,next_rung
      0,0,1.800000,0,-32,16,1
      0,1,2.323790,1,-32,16,0
      0,2,3.000000,2,-24,14,2
      1,0,1.800000,1,-32,16,0
      1,1,2.323790,0,-24,14,2
      1,2,3.000000,2,-20,12,1
      2,0,1.800000,1,-32,16,1
      2,1,2.323790,2,-32,16,0
      2,2,3.000000,0,-12,8,2

      """

    expect run_command("{tiny} --start random").stdout == """
      round,rung,temperature,copy,energy,magnetization,next_rung
      0,0,1.800000,0,-8,2,1
      0,1,2.323790,1,-24,14,0
      0,2,3.000000,2,-4,2,2
      1,0,1.800000,1,-32,16,0
      1,1,2.323790,0,-8,0,2
      1,2,3.000000,2,-4,-4,1
      2,0,1.800000,1,-32,16,0
      2,1,2.323790,2,-16,-10,1
      2,2,3.000000,0,-12,2,2

      """
  })
}

test "a run that nobody survives prints no results" with scenarios {
  with_tool(() => {
    stderr =
      List.filled_by(4, id => "    1.000 ms  worker {id} crashes\n").join("") + "{nobody_left}\n"

    expect run_command("{small_study} --crash 0,1,2,3@1ms")
      == CommandResult { exit_code: 1, stderr }
  })
}

test "the account tells what happened to the workers" with scenarios {
  with_tool(() => {
    faults = "--crash 0@1ms..20ms --cut 1@30ms..31ms --speed 1=20@40ms"
    account = run_command("--copies 4 --workers 2 --sweeps 4 --rounds 200 {faults}").stderr
    expect account.lines()[1..9] == [
      "    1.000 ms  worker 0 crashes",
      "   12.000 ms  worker 1 places the copies on workers 1 1 1 1",
      "   20.000 ms  worker 0 restarts",
      "   22.000 ms  worker 0 places the copies on workers 0 0 1 1",
      "   30.000 ms  worker 1 is cut off",
      "   31.000 ms  worker 1 is reconnected",
      "   40.000 ms  worker 1 runs at speed 20",
      "   42.000 ms  worker 0 places the copies on workers 1 0 1 1",
    ]
  })
}

fn news_of_cuts(cuts: Str) -> List<Text> {
  lines = run_command("--copies 4 --sweeps 4 --rounds 200 {cuts}").stderr.lines()
  lines.filter(line => line.contains(" is ")).map(line => "{line.trim()}")
}

test "the account calls a worker cut off for just as long as it is" with scenarios {
  with_tool(() => {
    expect news_of_cuts("--cut 1@10ms --cut 1@20ms..30ms") == ["10.000 ms  worker 1 is cut off"]
    expect news_of_cuts("--cut 1,1@10ms..30ms")
      == ["10.000 ms  worker 1 is cut off", "30.000 ms  worker 1 is reconnected"]
    expect news_of_cuts("--cut 0,1,2,3@10ms..30ms") == []
  })
}

test "the command runs the very faults that it was given" with scenarios {
  plan = Plan { experiment: small_experiment(), rounds: 200, workers: 3 }
  cuts: List<Outage> = [Outage { workers: [2], from: 30ms }]
  scenario = Scenario {
    network: Conditions { seed: 9, latency: 150us, loss: 7, duplicates: 40, cuts },
    speed_changes: [SpeedChange { worker: 1, speed: 2, at: 1ms }],
    crashes: [Outage { workers: [0], from: 3ms, until: 20ms }],
  }

  study = "--start random --side 3 --sweeps 1 --copies 4 --coldest 2 --hottest 8 --rounds 200"
  network = "--network-seed 9 --latency 150us --loss 7 --duplicates 40 --cut 2@30ms"
  with_tool(() => {
    told = run_command("{study} {network} --workers 3 --speed 1=2@1ms --crash 0@3ms..20ms").stderr
    expect told == "\n{account(cluster.run(plan, scenario), none)}\n"
    expect told.contains("worker 2 is cut off")
  })
}

test "a run that outlasts the simulated clock says so" with scenarios {
  with_tool(() => {
    expect run_command("{small_study} --latency 30000y").stderr
      .contains("Finished in over 36,000 years")
  })
}

test "a run measures the temperatures that the researcher lists" with scenarios {
  study = "--temperatures 1.2,2.269,2.3,5 --side 8 --rounds 60 --sweeps 3 --seed 2"
  faults = each("", "--workers 3 --crash 0@2ms..20ms --loss 10")
  with_tool(() => {
    expect run_command("{study} {faults}").stdout == """
      4 copies of a 8 x 8 grid, 60 rounds of 3 sweeps, seed 2, ordered start

      Measurements per spin, after 6 rounds of warm-up
      rung  temperature   energy  magnetization  heat capacity  susceptibility  swaps up
         0       1.2000  -1.9954         0.9988         0.0248          0.0019        7%
         1       2.2690  -1.4780         0.7853         0.8024          0.9509      100%
         2       2.3000  -1.5324         0.8090         1.0620          1.0464        4%
         3       5.0000  -0.4167         0.1788         0.0726          0.1794         -
      Rungs that rarely swap up: 0, 2. Add temperatures, or use --fit.

      Journeys, from ▁ (coldest) to █ (hottest)
      copy  last rung  swaps  round trips  rung over time
         0          0     14            0  ▁▁▁▁▁▁▁▁▁▁▁▆▆▃▃▆▃▃▆▃▃▆▃▃▆▆▃▆▆▁▁▁▁▁▁▁▁▁▁▁▁▁▁▁▁▁▁▁
         1          1     20            0  ▃▃▆▆▃▆▆▃▆▆▃▁▁▁▁▁▁▁▁▁▁▁▁▁▁▁▁▁▁▃▆▆▃▆▆▃▃▆▃▃▆▃▃▆▃▃▆▃
         2          3     17            0  ▆▆▃▃▆▃▃▆▃▃▆▃▃▆▆▃▆▆▃▆▆▃▆▆▃▃██████████████████████
         3          2     15            0  ██████████████████████████▆▃▃▆▃▃▆▃▃▆▆▃▆▆▃▆▆▃▆▆▃▆

      """
  })
}

test "listing the temperatures of a spaced ladder changes nothing" with scenarios {
  study = "--side 4 --sweeps 2 --rounds 30 {each("", "--csv")}"
  with_tool(() => {
    expect run_command("{study} --temperatures 1,2,4").stdout
      == run_command("{study} --copies 3 --coldest 1 --hottest 4").stdout
  })
}

test "wrong temperatures are refused, and so is a second way to give the ladder" with scenarios {
  with_tool(() => {
    for ladder in ["2", "2,2", "3,2", "0,1", "-1,2", "1,2.0001", "1,,2", "1,1000001"] {
      expect_refusal("--temperatures {ladder}", "--temperatures")
    }

    for other in ["--copies 8", "--copies 3", "--coldest 1.8", "--coldest 4", "--hottest 3"] {
      expect_refusal("--temperatures 1.8,2.269,3 {other}", "--temperatures can't go with")
    }
  })
}

test "if nobody survives a trial, no results are printed" with scenarios {
  study = "--side 8 --sweeps 5 --copies 4 --rounds 3 --fit 20 --trial-rounds 2000"
  with_tool(() => {
    stderr = "   50.000 ms  worker 0 crashes\n{nobody_left}\n"
    expect run_command("{study} --workers 1 --crash 0@50ms")
      == CommandResult { exit_code: 1, stderr }
  })
}

// The hosts in each line of the account that places the copies, as in "3 1 2 3".
pub fn placements_in(stderr: Str) -> List<Text> {
  placed = stderr.lines().filter_map(line => line.cut_text("places the copies on workers ").1)
  placed.map(hosts => "{hosts}")
}

test "moving three large grids sends each once or twice" with scenarios {
  with_tool(() => {
    result = run_command("--side 1024 --copies 4 --sweeps 1 --rounds 4 --speed 3=100@250ms --csv")
    expect result.stdout == """
      round,rung,temperature,copy,energy,magnetization,next_rung
      0,0,1.800000,0,-1990820,1018862,0
      0,1,2.134136,1,-1883688,985744,1
      0,2,2.530298,2,-1716232,930090,2
      0,3,3.000000,3,-1503984,852930,3
      1,0,1.800000,0,-1966096,1010560,0
      1,1,2.134136,1,-1814632,960072,1
      1,2,2.530298,2,-1573724,867906,2
      1,3,3.000000,3,-1272248,733574,3
      2,0,1.800000,0,-1958500,1007558,0
      2,1,2.134136,1,-1787776,947348,1
      2,2,2.530298,2,-1499576,825848,2
      2,3,3.000000,3,-1148008,645734,3
      3,0,1.800000,0,-1953564,1005566,0
      3,1,2.134136,1,-1768700,937580,1
      3,2,2.530298,2,-1447612,791576,2
      3,3,3.000000,3,-1076868,574676,3

      """

    last = result.stderr.lines().last() else panic("there's an account")
    expect [3, 4, 5, 6].any(count => last == "Grids sent: {count}, as backups or to new hosts")
  })
}

// The most copies that any line of the account gives one worker.
pub fn most_placed(stderr: Str) -> Int {
  var most = 0
  for placement in placements_in(stderr) {
    hosts = placement.words().list()
    for host in hosts { most = max(most, hosts.count(other => other == host)) }
  }

  most
}

test "if nobody survives, the account tells how, and nothing that comes later" with scenarios {
  later = each("", "--speed 1=20@300ms --cut 2@200ms..400ms --crash 0@500ms --fit 60 --csv")
  with_tool(() => {
    stderr = """
        100.000 ms  worker 0 crashes
        112.000 ms  worker 1 places the copies on workers 1 1 2 3 2 1 2 3
        200.000 ms  worker 1 crashes
        200.000 ms  worker 2 crashes
        200.000 ms  worker 3 crashes
      {nobody_left}

      """

    expect run_command("--crash 0@100ms --crash 1,2,3@200ms {later}")
      == CommandResult { exit_code: 1, stderr }
  })
}

test "if nobody survives, the line about slots comes just before the message" with scenarios {
  with_tool(() => {
    expect run_command("--crash 0@100ms --crash 1,2,3@200ms --slots 2").stderr.lines().last_items(3)
      == [
        "  200.000 ms  worker 3 crashes",
        "Went beyond --slots 2: up to 3 copies were placed on one worker.",
        nobody_left,
      ]
  })
}

test "a run that nobody survives has the account of one whose workers come back, up to then" (
  seed: u64,
  wanted: SmallFit?,
  has_slots: Bool,
  is_csv: Bool,
) with scenarios {
  // One copy's sweeps take 20 ms, so the run can't be over before the last crash.
  var rng = random.new(seed), study = "--side 10 --sweeps 10 --copies 4 --rounds 200"
  if has_slots { study.add(" --slots 1") }
  if is_csv { study.add(" --csv") }
  if wanted is some(fit) { study.add(" {fit.options()}") }

  // These come before, between and after the crashes that last, and some at the same moment.
  for _ in 0..rng.below(6) {
    from = rng.below(30)
    period = "{rng.below(4)}@{from}ms..{from + rng.between(1, 8)}ms"
    incidents = ["--crash {period}", "--cut {period}", "--speed {rng.below(4)}=1@{from}ms"]
    study.add(" {incidents[rng.below(3)]}")
  }

  var for_good = "", for_an_hour = ""
  for id in 0..4 {
    crash = " --crash {id}@{rng.below(20)}ms"
    for_good.add(crash)
    for_an_hour.add("{crash}..1h")
  }

  with_tool(() => {
    whole = run_command(study + for_an_hour).stderr.lines().map(line => "{line}\n")
    first = whole.find_where(line => line.contains(" ms  worker ")) else panic("some crashed")
    last = whole.find_last_where(line => line.ends_with(" crashes\n")) else panic("some crashed")
    var stderr = whole[first..=last].join("")
    most = most_placed(stderr)
    if has_slots and most > 1 {
      stderr.add("Went beyond --slots 1: up to {most} copies were placed on one worker.\n")
    }

    stderr.add("{nobody_left}\n")
    expect run_command(study + for_good) == CommandResult { exit_code: 1, stderr }
  })
}
