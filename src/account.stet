// How the run went for the workers, as text.
import ./cluster { Run }

pub fn account(run: Run) -> Text {
  """
    Finished in {milliseconds(run.time)} of simulated time
    Jobs by worker: {run.jobs.map(count => "{count}").join(" ")}
    Messages: {run.traffic.sent} sent, {run.traffic.lost} lost, {run.traffic.duplicated} duplicated
    """
}

fn milliseconds(time: Duration) -> Text { "{time.ms()}.{(time.micros() % 1000).zero_pad(3)} ms" }
