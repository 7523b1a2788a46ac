// The command line.
import cli
import ./cluster { Scenario }
import ./experiment { CopyCount, Experiment, Start, SweepCount, Temperature }
import ./grid { Side }
import ./incidents { Outage, SpeedChange }
import ./network { Conditions, Latency, Percent }
import ./worker { Plan, RoundCount, WorkerCount }

// Runs copies of a magnetic grid at a ladder of temperatures, on simulated workers.
// The results go to standard output, and an account of the workers to standard error.
pub data Options {
  seed: u64 = 1,               // decides every spin and every swap
  side: Side = 16,             // the grid is N by N spins
  start: Start = :ordered,     // all spins up, or each one at random
  copies: CopyCount = 8,       // how many copies, and so how many temperatures
  coldest: Temperature = 1.8,  // the bottom of the ladder
  hottest: Temperature = 3.0,  // the top of the ladder
  rounds: RoundCount = 1000,   // how many rounds of sweeps and swaps
  sweeps: SweepCount = 20,     // passes over a grid in each round
  warmup: Size?,               // rounds to leave out of the averages, or else the first tenth
  csv: Bool,                   // print every round as CSV, in place of the tables
  workers: WorkerCount = 4,    // how many workers, which are numbered from 0
  speed: List<SpeedChange>,    // a worker's spins per microsecond, in place of 10
  crash: List<Outage>,         // these workers lose everything, and restart at the end, if any
  latency: Latency = 100us,    // a message takes from one to two times this
  loss: Percent = 0,           // the percentage of messages that are lost
  duplicates: Percent = 0,     // the percentage that arrive twice
  cut: List<Outage>,           // these workers are cut off from the rest
  network_seed: u64 = 1,       // decides what happens to each message
}
  where coldest < hottest, "--coldest has to be below --hottest",
    (warmup else 0) < rounds, "--warmup has to be less than --rounds",
    speed.all(change => change.worker < workers), "--speed names a worker that doesn't exist",
    all_exist(crash, workers), "--crash names a worker that doesn't exist",
    all_exist(cut, workers), "--cut names a worker that doesn't exist"

pub Options is cli.Cli {
  start as "--start",
  coldest as "--coldest T",
  hottest as "--hottest T",
  speed as "--speed W=N[@TIME]",
  crash as "--crash W,...@TIME[..END]",
  cut as "--cut W,...@TIME[..END]"
}

fn all_exist(outages: [Outage], workers: Int) -> Bool {
  outages.all(outage => outage.workers.all(id => id < workers))
}

pub fn Options.warmup_rounds(self) -> Int {
  claim if @warmup is some(given) { result == given } else { 0 <= @rounds - 10 * result < 10 }

  // There's always a round left to measure.
  claim 0 <= result < @rounds

  @warmup else @rounds / 10
}

pub fn Options.plan(self) -> Plan {
  claim result.rounds == @rounds and result.workers == @workers
  claim result.experiment.seed == @seed and result.experiment.copies == @copies
  claim result.experiment.side == @side and result.experiment.sweeps == @sweeps
  claim result.experiment.coldest == @coldest and result.experiment.hottest == @hottest
  claim result.experiment.start == @start

  experiment = Experiment {
    seed: @seed,
    start: @start,
    side: @side,
    sweeps: @sweeps,
    copies: @copies,
    coldest: @coldest,
    hottest: @hottest,
  }

  Plan { experiment, rounds: @rounds, workers: @workers }
}

pub fn Options.scenario(self) -> Scenario {
  // The results can't show that a fault was dropped here, since no fault changes them.
  claim result.speed_changes == @speed and result.crashes == @crash and result.network.cuts == @cut
  claim result.network.seed == @network_seed and result.network.latency == @latency
  claim result.network.loss == @loss and result.network.duplicates == @duplicates

  network = Conditions {
    seed: @network_seed,
    latency: @latency,
    loss: @loss,
    duplicates: @duplicates,
    cuts: @cut,
  }

  Scenario { network, speed_changes: @speed, crashes: @crash }
}

// Whether two command lines differ only in the options for the workers and their network.
pub spec fn is_same_study(a: Options, b: Options) -> Bool {
  a == Options {
    ..b,
    workers: a.workers,
    speed: a.speed,
    crash: a.crash,
    latency: a.latency,
    loss: a.loss,
    duplicates: a.duplicates,
    cut: a.cut,
    network_seed: a.network_seed,
  }
}

// Those options stay out of the experiment, its length and its warm-up.
pub proof fn workers_stay_out(a: Options, b: Options) {
  require is_same_study(a, b)

  claim a.plan().experiment == b.plan().experiment and a.plan().rounds == b.plan().rounds
  claim a.warmup_rounds() == b.warmup_rounds()
}
