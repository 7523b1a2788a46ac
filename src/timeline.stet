// The simulation's clock, and what's due to happen.

type Scheduled<T> { at: Duration, order: Int, item: T }

pub type Timeline<T> {
  pub readonly now: Duration,  // since the start of the run
  scheduled: Heap<Scheduled<T>>,
  added: Int,
}

pub fn Timeline.new<T>() -> Timeline<T> { Timeline { now: 0s, scheduled: Heap(), added: 0 } }

pub fn Timeline.add(edit self, delay: Duration, take item: T) {
  require delay >= 0s

  @scheduled.push(Scheduled { at: @now + delay, order: @added, item }, comes_first)
  @added += 1
}

pub fn Timeline.cancel(edit self, is_canceled: fn(T) -> Bool) {
  @scheduled.retain(each => not is_canceled(each.item), comes_first)
}

// Moves the clock on to the next item. Those due at once come in the order they were added.
pub fn Timeline.next(edit self) -> T? {
  first = try @scheduled.pop(comes_first)
  @now = first.at
  take first.item
}

fn comes_first<T>(a: Scheduled<T>, b: Scheduled<T>) -> Bool { (a.at, a.order) < (b.at, b.order) }

test "items come by time, and then in the order they were added" {
  var timeline = Timeline.new<Int>()
  for item, delay in [5ms, 1ms, 5ms, 0s] { timeline.add(delay, item) }
  expect timeline.next() == 3 and timeline.next() == 1 and timeline.now == 1ms

  timeline.add(4ms, 4)
  for item in [0, 2, 4] { expect timeline.next() == item and timeline.now == 5ms }
  expect timeline.next() is none
}
