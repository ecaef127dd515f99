test "reports add up until the window is full" {
  var meter = Meter.new(0s)
  expect meter.add(30, 500ms, 0s, 1s) is none
  expect meter.add(70, 2s, 0s, 1s) == 50.0
  expect meter.add(9, 3s, 0s, 1s) == 9.0
}

test "a report that spans a change of workers is left out" {
  var meter = Meter.new(0s)
  expect meter.add(999, 2s, 1s, 1s) is none
  expect meter.add(7, 3s, 1s, 1s) == 7.0
}

test "a change just after a report starts a new window there" {
  var meter = Meter.new(0s)
  expect meter.add(999, 500ms, 0s, 1s) is none
  expect meter.add(7, 1500ms, 500ms, 1s) == 7.0
}
