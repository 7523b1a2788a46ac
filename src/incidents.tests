test "a speed change is read, or refused" {
  expect SpeedChange.read("2=40") == SpeedChange { worker: 2, speed: 40 }
  expect SpeedChange.read("0=1@1.5s") == SpeedChange { worker: 0, speed: 1, at: 1500ms }
  expect SpeedChange.read(each("", "2", "2=", "2=0", "-1=4", "2=4@", "2=4@-1s", "2=4@5")) is none
}

test "a speed change reads back" (change: SpeedChange) {
  expect SpeedChange.read("{change}") == change
}

test "an outage is read, or refused" {
  expect Outage.read("1@0s") == Outage { workers: [1], from: 0s }
  expect Outage.read("0,2@0.5s..1.5s") == Outage { workers: [0, 2], from: 500ms, until: 1500ms }
  expect Outage.read(each("", "1", "@1s", "1,@1s", "1@", "1@1s..", "1@2s..1s", "1@1s..1s")) is none
}

test "an outage reads back" (outage: Outage) { expect Outage.read("{outage}") == outage }
