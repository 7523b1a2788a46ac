// How the run went for the workers, as text.
import ./cluster { News, Run }

pub fn account(run: Run) -> Text {
  var lines = run.log.map(entry => {
    "{milliseconds(entry.at).pad_start(12)}  worker {entry.worker} {describe(entry.news)}"
  })

  traffic = run.traffic
  needed = run.ledger.rounds.size * run.ledger.experiment.copies
  lines.push("Finished in {milliseconds(run.time)} of simulated time")
  lines.push("Jobs by worker: {spaced(run.jobs)} ({run.jobs.sum() - needed} done again)")
  lines.push("Messages: {traffic.sent} sent, {traffic.lost} lost, {traffic.duplicated} duplicated")
  lines.push("Grids sent: {traffic.grids}, as backups or to new hosts")
  lines.join("\n")
}

fn describe(news: News) -> Text {
  match news {
    :changed_speed(speed) => "runs at speed {speed}"
    :crashed => "crashes"
    :restarted => "restarts"
    :placed(placement) =>
      "places the copies on workers {spaced(placement.hosts.map(id => Int(id)))}"
  }
}

fn spaced(numbers: [Int]) -> Text { numbers.map(number => "{number}").join(" ") }
fn milliseconds(time: Duration) -> Text { "{time.ms()}.{(time.micros() % 1000).zero_pad(3)} ms" }
