// How the run went for the workers, as text.
import ./cluster { News, Run }

// The simulated clock stops here, and things go on happening in order.
const end_of_time = Duration.from_seconds(Int.max_value())

pub fn account(run: Run) -> Text {
  var lines = run.log.map(entry => {
    "{time_text(entry.at).pad_start(12)}  worker {entry.worker} {describe(entry.news)}"
  })

  traffic = run.traffic
  var needed = run.ledger.rounds.size * run.ledger.experiment.copies
  for entry in run.log {
    if entry.news is :ended(trial) { needed += trial.rounds * trial.copies }
  }

  lines.push("Finished in {time_text(run.time)} of simulated time")
  lines.push("Jobs by worker: {spaced(run.jobs)} ({run.jobs.sum() - needed} done again)")
  lines.push("Messages: {traffic.sent} sent, {traffic.lost} lost, {traffic.duplicated} duplicated")
  lines.push("Grids sent: {traffic.grids}, as backups or to new hosts")
  lines.join("\n")
}

fn describe(news: News) -> Text {
  match news {
    :changed_speed(speed) => "runs at speed {speed}"
    :crashed => "crashes"
    :restarted => "restarts"
    :cut_off => "is cut off"
    :reconnected => "is reconnected"
    :placed(placement) =>
      "places the copies on workers {spaced(placement.hosts.map(id => Int(id)))}"
    :ended(trial) => "ends trial {trial.number}, with {trial.copies} copies"
  }
}

fn spaced(numbers: [Int]) -> Text { numbers.map(number => "{number}").join(" ") }

fn time_text(time: Duration) -> Text {
  if time == end_of_time { return "over 36,000 years" }
  "{time.ms()}.{(time.micros() % 1000).zero_pad(3)} ms"
}
