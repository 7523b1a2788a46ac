// What can happen to workers during a run, and how it's written on the command line.
import time
import ./placement { WorkerId }

// Spin updates in a microsecond.
pub type Speed = Int where it >= 1

// Since the start of the run.
pub type Instant = Duration where it >= 0s

// Written `2=40`, or `2=40@300ms` if it comes later than the start.
pub data SpeedChange { worker: WorkerId, speed: Speed, at: Instant = 0s }

pub SpeedChange is Shown {
  fn text(self) -> Text { "{@worker}={@speed}@{time.format_duration(@at)}" }
}

pub SpeedChange is FromText {
  misfit = "must be like 2=40 or 2=40@300ms, with a speed of at least 1"

  fn read(text: Str) -> SpeedChange? {
    (setting, when) = text.cut('@')
    (worker, speed) = setting.cut('=')
    SpeedChange {
      worker: try read_worker(worker),
      speed: try Speed.of(try (try speed).to_int()),
      at: if when is some(written) { try read_instant(written) } else { 0s },
    }
  }
}

fn read_worker(text: Str) -> WorkerId? { WorkerId.of(try text.to_int()) }
fn read_instant(text: Str) -> Instant? { Instant.of(try time.parse_duration(text)) }
