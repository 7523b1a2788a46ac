// These tests run the real main on a simulated machine. This file has the plain run and the
// helpers, and each other subject has a file of its own, such as main_slots.tests.
import server/scenarios { run_command }

pub const small_study = "--side 4 --copies 3 --sweeps 2 --rounds 12"

// Its fit takes four trials to grow from three copies to eight.
pub const growing_fit = "--side 12 --copies 3 --coldest 1.5 --hottest 3.5 --sweeps 3 --fit 25"

pub fn with_tool(scene: fn()) { scenarios.run(main, autostart: false, scene) }

pub fn expect_refusal(arguments: Str, reason: Str) {
  result = run_command(arguments)
  expect result.exit_code == 2 and result.stdout == "" and result.stderr.contains(reason)
}

// The hosts in each line of the account that places the copies, as in "3 1 2 3".
pub fn placements_in(stderr: Str) -> List<Text> {
  placed = stderr.lines().filter_map(line => line.cut_text("places the copies on workers ").1)
  placed.map(hosts => "{hosts}")
}

// The most copies that any line of the account gives one worker.
pub fn most_placed(stderr: Str) -> Int {
  var most = 0
  for placement in placements_in(stderr) {
    hosts = placement.words().list()
    for host in hosts { most = max(most, hosts.count(other => other == host)) }
  }

  most
}

test "the results depend on the seed, and not on the workers" with scenarios {
  study = "{small_study} --start {each("ordered", "random")}"
  with_tool(() => {
    alone = run_command("{study} --workers 1")
    shared = run_command(
      "{study} --workers 3 --speed 1=1 --crash 0@20ms --latency 3ms --loss 20 --duplicates 20 --network-seed 9"
    )
    expect alone.exit_code == 0 and shared.exit_code == 0
    expect alone.stdout == shared.stdout and alone.stderr != shared.stderr
    expect run_command("{study} --seed 2").stdout.lines()[1..] != alone.stdout.lines()[1..]
  })
}

test "a short run prints its tables, or its CSV" with scenarios {
  short = "--side 4 --copies 3 --sweeps 2 --rounds 4 --warmup 1 --start random"
  with_tool(() => {
    expect run_command(short).stdout == """
      3 copies of a 4 x 4 grid, 4 rounds of 2 sweeps, seed 1, random start

      Measurements per spin, after 1 round of warm-up
      rung  temperature   energy  magnetization  heat capacity  susceptibility  swaps up
         0       1.8000  -1.7500         0.9167         0.6173          0.1235      100%
         1       2.3238  -1.6667         0.6667         0.6584          1.5301       50%
         2       3.0000  -0.9167         0.5417         0.0988          0.2407         -
      Too few rounds to tell whether the rungs have settled.

      Journeys, from ▁ (coldest) to █ (hottest)
      copy  last rung  swaps  round trips  rung over time
         0          2      2            0  ▁▅███
         1          1      2            0  ▅▁▁▅▅
         2          0      2            0  ██▅▁▁

      """

    expect run_command("{short} --csv").stdout == """
      round,rung,temperature,copy,energy,magnetization,next_rung
      0,0,1.800000,0,-8,6,1
      0,1,2.323790,1,-32,16,0
      0,2,3.000000,2,-12,-8,2
      1,0,1.800000,1,-32,16,0
      1,1,2.323790,0,-16,0,2
      1,2,3.000000,2,-12,-10,1
      2,0,1.800000,1,-20,12,1
      2,1,2.323790,2,-32,-16,0
      2,2,3.000000,0,-12,4,2
      3,0,1.800000,2,-32,-16,0
      3,1,2.323790,1,-32,16,1
      3,2,3.000000,0,-20,12,2

      """
  })
}

test "a run of one round prints its tables, with nouns in the singular" with scenarios {
  with_tool(() => {
    result = run_command("--side 3 --copies 2 --rounds 1 --sweeps 1")
    expect result.exit_code == 0
    expect result.stdout == """
      2 copies of a 3 x 3 grid, 1 round of 1 sweep, seed 1, ordered start

      Measurements per spin, after 0 rounds of warm-up
      rung  temperature   energy  magnetization  heat capacity  susceptibility  swaps up
         0       1.8000  -2.0000         1.0000         0.0000          0.0000      100%
         1       3.0000  -2.0000         1.0000         0.0000          0.0000         -
      Too few rounds to tell whether the rungs have settled.

      Journeys, from ▁ (coldest) to █ (hottest)
      copy  last rung  swaps  round trips  rung over time
         0          1      1            0  ▁█
         1          0      1            0  █▁

      """
  })
}

test "a longer run has round trips, and pictures that sample its rounds" with scenarios {
  with_tool(() => {
    expect run_command("--side 4 --copies 4 --sweeps 3 --rounds 69 --start random").stdout == """
      4 copies of a 4 x 4 grid, 69 rounds of 3 sweeps, seed 1, random start

      Measurements per spin, after 6 rounds of warm-up
      rung  temperature   energy  magnetization  heat capacity  susceptibility  swaps up
         0       1.8000  -1.9048         0.9663         0.2785          0.1244       69%
         1       2.1341  -1.6825         0.8810         0.8797          0.3512       58%
         2       2.5303  -1.3532         0.7619         0.6676          0.3786       59%
         3       3.0000  -1.0198         0.6270         0.5266          0.3981         -
      Rungs that have not settled: 0. Try more --rounds or --sweeps.

      Journeys, from ▁ (coldest) to █ (hottest)
      copy  last rung  swaps  round trips  rung over time
         0          0     30            4  ▁▃▆██▆▆▃▁▃▃▁▁▃▆███▃▁▃▃▃▁▁▁▆████████▆▆▃▁▃▆█▆██▃▁▁
         1          2     37            3  ▃▁▁▃▁▁▁▆█▆▆▆█▆▃▁▁▁▆▆██▆▆▃▆█▆▁▁▁▃▆▃▁▃▃▁▃██▃▁▁▁▆█▆
         2          3     31            1  ▆██▆▆▃▃▁▃▁▁▃▃██▆▆▆██▆▆████▃▃▆▆▃▁▁▆▆▁▁▆▆▁▁▁▃▃▆█▆█
         3          1     34            2  █▆▃▁▃███▆███▆▁▁▃▃▃▁▃▁▁▁▃▆▃▁▁▃▃▆▆▃▁▃████▆▃▆█▆▃▁▃▃

      """
  })
}

test "the two starts give different records" with scenarios {
  tiny = "--seed 1 --side 4 --copies 3 --rounds 3 --sweeps 1 --csv"
  with_tool(() => {
    expect run_command("{tiny} --start ordered").stdout == """
      round,rung,temperature,copy,energy,magnetization,next_rung
      0,0,1.800000,0,-32,16,1
      0,1,2.323790,1,-32,16,0
      0,2,3.000000,2,-24,14,2
      1,0,1.800000,1,-32,16,0
      1,1,2.323790,0,-24,14,2
      1,2,3.000000,2,-20,12,1
      2,0,1.800000,1,-32,16,1
      2,1,2.323790,2,-32,16,0
      2,2,3.000000,0,-12,8,2

      """

    expect run_command("{tiny} --start random").stdout == """
      round,rung,temperature,copy,energy,magnetization,next_rung
      0,0,1.800000,0,-8,2,1
      0,1,2.323790,1,-24,14,0
      0,2,3.000000,2,-4,2,2
      1,0,1.800000,1,-32,16,0
      1,1,2.323790,0,-8,0,2
      1,2,3.000000,2,-4,-4,1
      2,0,1.800000,1,-32,16,0
      2,1,2.323790,2,-16,-10,1
      2,2,3.000000,0,-12,2,2

      """
  })
}

test "a run measures the temperatures that the researcher lists" with scenarios {
  study = "--temperatures 1.2,2.269,2.3,5 --side 8 --rounds 60 --sweeps 3 --seed 2"
  faults = each("", "--workers 3 --crash 0@2ms..20ms --loss 10")
  with_tool(() => {
    expect run_command("{study} {faults}").stdout == """
      4 copies of a 8 x 8 grid, 60 rounds of 3 sweeps, seed 2, ordered start

      Measurements per spin, after 6 rounds of warm-up
      rung  temperature   energy  magnetization  heat capacity  susceptibility  swaps up
         0       1.2000  -1.9954         0.9988         0.0248          0.0019        7%
         1       2.2690  -1.4780         0.7853         0.8024          0.9509      100%
         2       2.3000  -1.5324         0.8090         1.0620          1.0464        4%
         3       5.0000  -0.4167         0.1788         0.0726          0.1794         -
      Rungs that rarely swap up: 0, 2. Add temperatures, or use --fit.

      Journeys, from ▁ (coldest) to █ (hottest)
      copy  last rung  swaps  round trips  rung over time
         0          0     14            0  ▁▁▁▁▁▁▁▁▁▁▁▆▆▃▃▆▃▃▆▃▃▆▃▃▆▆▃▆▆▁▁▁▁▁▁▁▁▁▁▁▁▁▁▁▁▁▁▁
         1          1     20            0  ▃▃▆▆▃▆▆▃▆▆▃▁▁▁▁▁▁▁▁▁▁▁▁▁▁▁▁▁▁▃▆▆▃▆▆▃▃▆▃▃▆▃▃▆▃▃▆▃
         2          3     17            0  ▆▆▃▃▆▃▃▆▃▃▆▃▃▆▆▃▆▆▃▆▆▃▆▆▃▃██████████████████████
         3          2     15            0  ██████████████████████████▆▃▃▆▃▃▆▃▃▆▆▃▆▆▃▆▆▃▆▆▃▆

      """
  })
}

test "the largest seed runs on the smallest grid, at the extremes of temperature" with scenarios {
  study = "--seed 18446744073709551615 --side 2 --temperatures 0.001,1000000"
  with_tool(() => {
    result = run_command("{study} --rounds 4 --sweeps 1 --start random --csv")
    expect result.exit_code == 0
    expect result.stdout == """
      round,rung,temperature,copy,energy,magnetization,next_rung
      0,0,0.001000,0,-8,4,0
      0,1,1000000.000000,1,0,0,1
      1,0,0.001000,0,-8,4,0
      1,1,1000000.000000,1,0,0,1
      2,0,0.001000,0,-8,4,1
      2,1,1000000.000000,1,-8,4,0
      3,0,0.001000,1,-8,4,0
      3,1,1000000.000000,0,0,2,1

      """
  })
}

test "listing the temperatures of a spaced ladder changes nothing" with scenarios {
  study = "--side 4 --sweeps 2 --rounds 30 {each("", "--csv")}"
  with_tool(() => {
    expect run_command("{study} --temperatures 1,2,4").stdout
      == run_command("{study} --copies 3 --coldest 1 --hottest 4").stdout
  })
}

test "an impossible experiment is refused" with scenarios {
  with_tool(() => {
    expect_refusal("--copies 1", "--copies")
    expect_refusal("--side 1", "--side")
    expect_refusal("--start cold", "--start")
    expect_refusal("--rounds 0", "--rounds")
    expect_refusal("--workers 0", "--workers")
    expect_refusal("--coldest 0", "--coldest")
    expect_refusal("--coldest 3", "--coldest has to be below --hottest")
    expect_refusal("--warmup 1000", "--warmup has to be less than --rounds")
    expect_refusal("--speed 4=20", "--speed names a worker that doesn't exist")
    expect_refusal("--speed 1=0", "2=40@300ms")
    expect_refusal("--crash 0,4@1s", "--crash names a worker that doesn't exist")
    expect_refusal("--crash 0@2s..1s", "with an end after its start")
    expect_refusal("--cut 4@1s", "--cut names a worker that doesn't exist")
    expect_refusal("--loss 101", "--loss")
    expect_refusal("--latency=-1ms", "--latency has to be a length of time")
  })
}

test "wrong temperatures are refused, and so is a second way to give the ladder" with scenarios {
  with_tool(() => {
    for ladder in ["2", "2,2", "3,2", "0,1", "-1,2", "1,2.0001", "1,,2", "1,1000001"] {
      expect_refusal("--temperatures {ladder}", "--temperatures")
    }

    for other in ["--copies 8", "--copies 3", "--coldest 1.8", "--coldest 4", "--hottest 3"] {
      expect_refusal("--temperatures 1.8,2.269,3 {other}", "--temperatures can't go with")
    }
  })
}
