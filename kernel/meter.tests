// Adds a report from a stretch on this many workers, with a window of a second.
fn Meter.report(edit self, work: Size, now: Duration, workers: Size, since: Duration) -> F64? {
  measured = try @add(work, now, Stretch { workers, since }, 1s)
  expect measured.workers == workers
  measured.rate
}

test "reports add up until the window is full" {
  var meter = Meter.new(0s)
  expect meter.report(30, 500ms, 1, 0s) is none
  expect meter.report(70, 2s, 1, 0s) == 50.0
  expect meter.report(9, 3s, 1, 0s) == 9.0
}

test "a report that spans a change of workers is left out" {
  var meter = Meter.new(0s)
  expect meter.report(999, 2s, 2, 1s) is none
  expect meter.report(7, 3s, 2, 1s) == 7.0
}

test "a change just after a report starts a new window there" {
  var meter = Meter.new(0s)
  expect meter.report(999, 500ms, 1, 0s) is none
  expect meter.report(7, 1500ms, 2, 500ms) == 7.0
}

// Runs stretches one after another, with a report at the end of each, and returns what's measured.
fn measured(stretches: [(Int, Duration, Int)]) -> List<(Int, F64)> {
  var meter = Meter.new(0s), now = 0s, all = List<(Int, F64)>()
  for (workers, time, work) in stretches {
    stretch = Stretch { workers, since: now }
    now += time
    if meter.add(work, now, stretch, 1s) is some(it) { all.push((it.workers, it.rate)) }
  }

  all
}

test "short stretches on one count add up, whatever comes between them" {
  between = each((0, 1h, 0), (1, 100ms, 999), (8, 100ms, 999))
  expect measured([(4, 600ms, 30), between, (4, 400ms, 10), between]) == [(4, 40.0)]
}

test "measuring one count starts smaller ones again, but not larger ones" {
  rest = (0, 1s, 0)
  expect measured([(2, 600ms, 9), (4, 1s, 40), (2, 600ms, 9), rest]) == [(4, 40.0)]
  expect measured([(4, 500ms, 9), (2, 1s, 20), (4, 500ms, 9), rest]) == [(2, 20.0), (4, 18.0)]
}

test "what's left of a stretch that was measured isn't kept" {
  var meter = Meter.new(0s)
  expect meter.report(10, 1s, 1, 0s) == 10.0 and meter.report(9, 1900ms, 1, 0s) is none
  expect meter.report(9, 2800ms, 1, 1900ms) is none and meter.report(0, 3s, 2, 2800ms) is none
}
