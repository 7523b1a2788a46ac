test "a speed change is read, or refused" {
  expect SpeedChange.read("2=40") == SpeedChange { worker: 2, speed: 40 }
  expect SpeedChange.read("0=1@1.5s") == SpeedChange { worker: 0, speed: 1, at: 1500ms }
  expect SpeedChange.read(each("", "2", "2=", "2=0", "-1=4", "2=4@", "2=4@-1s", "2=4@5")) is none
}

test "a speed change reads back" (change: SpeedChange) {
  expect SpeedChange.read("{change}") == change
}
