// The command line.
import cli
import ./cluster { Scenario }
import ./experiment { Experiment, Spacing, Start, SweepCount }
import ./fit { Fit, Goal, TrialRounds }
import ./grid { Side }
import ./incidents { Outage, SpeedChange }
import ./ladder { CopyCount, Ladder, Temperature }
import ./network { Conditions, Latency, Percent }
import ./placement { Slots }
import ./worker { Plan, RoundCount, WorkerCount }

const usual_copies = 8
const usual_coldest: Temperature = 1.8
const usual_hottest: Temperature = 3.0
const usual_trial_rounds = 200
const usual_max_copies = 100

// Runs copies of a magnetic grid at a ladder of temperatures, on simulated workers.
// The results go to standard output, and an account of the workers to standard error.
pub data Options {
  seed: u64 = 1,  // decides every spin and every swap
  side: Side = 16,  // the grid is N by N spins
  start: Start = :ordered,  // all spins up, or each one at random
  copies: CopyCount?,  // how many copies, and so how many temperatures, or else 8
  coldest: Temperature?,  // the bottom of the ladder, or else 1.8
  hottest: Temperature?,  // the top of the ladder, or else 3
  temperatures: Ladder?,  // the whole ladder, rising, in place of the three above
  fit: Goal?,  // add rungs by trials, until neighbors swap this percentage of the time
  trial_rounds: TrialRounds?,  // how many rounds each trial has, or else 200
  max_copies: CopyCount?,  // the fit adds no rung beyond this many, or else 100
  rounds: RoundCount = 1000,  // how many rounds of sweeps and swaps
  sweeps: SweepCount = 20,  // passes over a grid in each round
  warmup: Size?,  // rounds to leave out of the averages, or else the first tenth
  csv: Bool,  // print every round as CSV, in place of the tables
  workers: WorkerCount = 4,  // how many workers, which are numbered from 0
  slots: Slots?,  // the most copies on a worker, unless all that are up are full
  speed: List<SpeedChange>,  // a worker's spins per microsecond, in place of 10
  crash: List<Outage>,  // these workers lose everything, and restart at the end, if any
  latency: Latency = 100us,  // a message takes from one to two times this
  loss: Percent = 0,  // the percentage of messages that are lost
  duplicates: Percent = 0,  // the percentage that arrive twice
  cut: List<Outage>,  // these workers are cut off from the rest
  network_seed: u64 = 1,  // decides what happens to each message
}
  where temperatures is none or (copies is none and coldest is none and hottest is none),
    "--temperatures can't go with --copies, --coldest or --hottest",
    fit is not none or trial_rounds is none, "--trial-rounds needs --fit",
    fit is not none or max_copies is none, "--max-copies needs --fit",
    (coldest else usual_coldest) < (hottest else usual_hottest),
    "--coldest has to be below --hottest",
    (warmup else 0) < rounds, "--warmup has to be less than --rounds",
    if slots is some(room) { copy_count(copies, temperatures) <= workers * room } else { true },
    "--workers times --slots has to be at least the number of copies",
    speed.all(change => change.worker < workers), "--speed names a worker that doesn't exist",
    all_exist(crash, workers), "--crash names a worker that doesn't exist",
    all_exist(cut, workers), "--cut names a worker that doesn't exist"

pub Options is cli.Cli {
  start as "--start",
  coldest as "--coldest T",
  hottest as "--hottest T",
  temperatures as "--temperatures T,...",
  fit as "--fit P",
  speed as "--speed W=N[@TIME]",
  crash as "--crash W,...@TIME[..END]",
  cut as "--cut W,...@TIME[..END]"
}

fn copy_count(copies: CopyCount?, temperatures: Ladder?) -> CopyCount {
  if temperatures is some(ladder) { ladder.temperatures.size } else { copies else usual_copies }
}

fn all_exist(outages: [Outage], workers: Int) -> Bool {
  outages.all(outage => outage.workers.all(id => id < workers))
}

pub fn Options.warmup_rounds(self) -> Int {
  claim if @warmup is some(given) { result == given } else { 0 <= @rounds - 10 * result < 10 }

  // There's always a round left to measure.
  claim 0 <= result < @rounds

  @warmup else @rounds / 10
}

pub fn Options.plan(self) -> Plan {
  claim result.rounds == @rounds and result.workers == @workers and result.slots == @slots
  claim result.experiment.seed == @seed and result.experiment.start == @start
  claim result.experiment.side == @side and result.experiment.sweeps == @sweeps
  claim match result.experiment.spacing {
    :listed(ladder) => @temperatures == ladder.value
    :geometric(coldest, hottest) => @temperatures is none
      and result.experiment.copies == (@copies else 8)
      and coldest == (@coldest else 1.8)
      and hottest == (@hottest else 3)
  }

  claim result.fit?.goal == @fit
  claim if result.fit is some(fit) {
    fit.trial_rounds == (@trial_rounds else 200) and fit.max_copies == (@max_copies else 100)
  }

  // The workers have room for the copies that were asked for.
  claim if @slots is some(room) { result.experiment.copies <= @workers * room }

  spacing = if @temperatures is some(ladder) {
    Spacing.listed(Frozen.of(ladder))
  } else {
    Spacing.geometric(@coldest else usual_coldest, @hottest else usual_hottest)
  }

  experiment = Experiment {
    seed: @seed,
    start: @start,
    side: @side,
    sweeps: @sweeps,
    copies: copy_count(@copies, @temperatures),
    spacing,
  }

  fit = @fit.map(goal => Fit {
    goal,
    trial_rounds: @trial_rounds else usual_trial_rounds,
    max_copies: @max_copies else usual_max_copies,
  })

  Plan { experiment, rounds: @rounds, workers: @workers, fit, slots: @slots }
}

pub fn Options.scenario(self) -> Scenario {
  // The results can't show that a fault was dropped here, since no fault changes them.
  claim result.speed_changes == @speed and result.crashes == @crash and result.network.cuts == @cut
  claim result.network.seed == @network_seed and result.network.latency == @latency
  claim result.network.loss == @loss and result.network.duplicates == @duplicates

  network = Conditions {
    seed: @network_seed,
    latency: @latency,
    loss: @loss,
    duplicates: @duplicates,
    cuts: @cut,
  }

  Scenario { network, speed_changes: @speed, crashes: @crash }
}

// Whether two command lines differ only in the options for the workers and their network.
pub spec fn is_same_study(a: Options, b: Options) -> Bool {
  a == Options {
    ..b,
    workers: a.workers,
    slots: a.slots,
    speed: a.speed,
    crash: a.crash,
    latency: a.latency,
    loss: a.loss,
    duplicates: a.duplicates,
    cut: a.cut,
    network_seed: a.network_seed,
  }
}

// Those options stay out of the experiment, its fit, its length and its warm-up.
pub proof fn workers_stay_out(a: Options, b: Options) {
  require is_same_study(a, b)

  claim a.plan().experiment == b.plan().experiment and a.plan().rounds == b.plan().rounds
  claim a.plan().fit == b.plan().fit and a.warmup_rounds() == b.warmup_rounds()
}

// Whether `again` is the command line `first`, with a listed ladder in place of its own and its
// fit.
pub spec fn is_given_back(first: Options, ladder: Ladder, again: Options) -> Bool {
  again.temperatures == ladder
    and again.fit is none
    and (again.seed, again.side, again.start) == (first.seed, first.side, first.start)
    and (again.rounds, again.sweeps) == (first.rounds, first.sweeps)
    and (again.warmup, again.csv) == (first.warmup, first.csv)
}
