// What can happen to workers during a run, and how it's written on the command line.
import time
import ./placement { WorkerId }

// Spin updates in a microsecond.
pub type Speed = Int where it >= 1

// Since the start of the run.
pub type Instant = Duration where it >= 0s

// Written `2=40`, or `2=40@300ms` if it comes later than the start.
pub data SpeedChange { worker: WorkerId, speed: Speed, at: Instant = 0s }

pub SpeedChange is Shown {
  fn text(self) -> Text { "{@worker}={@speed}@{time.format_duration(@at)}" }
}

pub SpeedChange is FromText {
  misfit = "must be like 2=40 or 2=40@300ms, with a speed of at least 1"

  fn read(text: Str) -> SpeedChange? {
    (setting, when) = text.cut('@')
    (worker, speed) = setting.cut('=')
    SpeedChange {
      worker: try read_worker(worker),
      speed: try Speed.of(try (try speed).to_int()),
      at: if when is some(written) { try read_instant(written) } else { 0s },
    }
  }
}

// Written `1@200ms..500ms`. It may list several workers, as in `0,2@1s`, and needn't end.
pub data Outage { workers: List<WorkerId>, from: Instant, until: Instant? = none }
  where not workers.is_empty(), if until is some(end) { from < end } else { true }

pub fn Outage.is_on(self, now: Duration) -> Bool {
  @from <= now and (if @until is some(end) { now < end } else { true })
}

pub Outage is Shown {
  fn text(self) -> Text {
    end = if @until is some(until) { "..{time.format_duration(until)}" } else { "" }
    "{@workers.map(id => "{id}").join(",")}@{time.format_duration(@from)}{end}"
  }
}

pub Outage is FromText {
  misfit = "must be like 1@200ms, or like 0,2@200ms..1s with an end after its start"

  fn read(text: Str) -> Outage? {
    (names, period) = text.cut('@')
    var workers = List<WorkerId>()
    for name in names.split(',') { workers.push(try read_worker(name)) }

    (start, end) = (try period).cut_text("..")
    from = try read_instant(start)
    until = try read_instant(end else return Outage { workers, from })
    if until <= from { return none }
    Outage { workers, from, until }
  }
}

fn read_worker(text: Str) -> WorkerId? { WorkerId.of(try text.to_int()) }
fn read_instant(text: Str) -> Instant? { Instant.of(try time.parse_duration(text)) }
