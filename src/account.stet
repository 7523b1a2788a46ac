// How the run went for the workers, as text.
import ./cluster { LogEntry, News, Run }
import ./placement { Slots, WorkerId, copies_on }

// The simulated clock stops here, and things go on happening in order.
const end_of_time = Duration.from_seconds(Int.max_value())

// A run that nobody survived has no totals.
pub fn account(log: [LogEntry], totals: [Text], slots: Slots?) -> Text {
  var lines = log.map(timed_line)
  lines.extend(totals)
  if slots_line(log, slots) is some(line) { lines.push(line) }
  lines.join("\n")
}

pub fn totals(run: Run) -> List<Text> {
  traffic = run.traffic
  var needed = run.ledger.rounds.size * run.ledger.experiment.copies
  for entry in run.log {
    if entry.news is :ended(trial) { needed += trial.rounds * trial.copies }
  }

  [
    "Finished in {time_text(run.time)} of simulated time",
    "Jobs by worker: {spaced(run.jobs)} ({run.jobs.sum() - needed} done again)",
    "Messages: {traffic.sent} sent, {traffic.lost} lost, {traffic.duplicated} duplicated",
    "Grids sent: {traffic.grids}, as backups or to new hosts",
  ]
}

fn timed_line(entry: LogEntry) -> Text {
  "{time_text(entry.at).pad_start(12)}  worker {entry.worker} {describe(entry.news)}"
}

fn slots_line(log: [LogEntry], slots: Slots?) -> Text? {
  limit = try slots
  most = try most_beyond(log, limit)
  "Went beyond --slots {limit}: up to {most} copies were placed on one worker."
}

// The most copies that a placement gave one worker, or none if all of them kept to the slots. The
// first deal isn't in the log, but the options make sure that it fits.
fn most_beyond(log: [LogEntry], slots: Slots) -> Int? {
  claim every entry in log {
    if entry.news is :placed(placement) {
      every worker: WorkerId { copies_on(placement.hosts, worker) <= (result else slots) }
    }
  }

  claim if result is some(most) {
    most > slots and any entry in log {
      entry.news is :placed(placement)
        and any worker in placement.hosts { copies_on(placement.hosts, worker) == most }
    }
  }

  var most = 0
  for entry in log {
    if entry.news is :placed(placement) { most = max(most, placement.most_on_one_worker()) }
  }

  if most > slots { most } else { none }
}

fn describe(news: News) -> Text {
  match news {
    :changed_speed(speed) => "runs at speed {speed}"
    :crashed => "crashes"
    :restarted => "restarts"
    :cut_off => "is cut off"
    :reconnected => "is reconnected"
    :placed(placement) =>
      "places the copies on workers {spaced(placement.hosts.map(id => Int(id)))}"
    :ended(trial) => "ends trial {trial.number}, with {trial.copies} copies"
  }
}

fn spaced(numbers: [Int]) -> Text { numbers.map(number => "{number}").join(" ") }

fn time_text(time: Duration) -> Text {
  if time == end_of_time { return "over 36,000 years" }
  "{time.ms()}.{(time.micros() % 1000).zero_pad(3)} ms"
}
