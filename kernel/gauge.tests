// A program that has had this many workers from the start, and its gauge. The window is 10 ms.
type Counted { account: Account, gauge: Gauge = Gauge.new(0s), now: Duration = 0s }

fn on(workers: Size) -> Counted {
  Counted { account: Account { pid: 0, is_runnable: true, cores: workers, workers, limit: 16 } }
}

// Runs for a while with a tick after each window but the last, and then reports.
fn Counted.report(edit self, windows: Size, jobs: Size, work: Size) -> F64? {
  @wait(windows - 1)
  @now += 10ms
  @gauge.end_jobs(jobs)
  @gauge.add(work, @now, @account, @account.workers, 10ms)?.rate
}

fn Counted.wait(edit self, windows: Size) {
  for _ in 0..windows {
    @now += 10ms
    _ = @gauge.tick(@account, @now, 10ms)
  }
}

test "a batch has 16 jobs, two for each worker and eight windows" {
  (workers, windows, jobs, reports) = each((1, 10, 1, 16), (16, 10, 4, 8), (1, 1, 5, 8))
  var program = on(workers)
  expect program.report(windows, jobs, jobs) is none
  for _ in 1..reports { expect program.report(windows, jobs, jobs) is none }
  rate = program.report(windows, jobs, jobs) else panic("the batch is complete")
  expect (rate - F64(jobs * 100 / windows)).abs() < 1e-6
}

test "a program counts whole jobs if it's silent between them, until work comes with none ended" {
  var program = on(1)
  _ = program.report(1, 1, 500)
  expect not program.gauge.counts_whole_jobs()
  _ = program.report(2, 1, 500)
  _ = program.report(1, 0, 500)
  expect program.gauge.counts_whole_jobs()
  _ = program.report(1, 0, 500)
  expect not program.gauge.counts_whole_jobs()
}

test "a stall takes 25 windows, and twice as long as the last batch" {
  (windows, needed) = each((2, 25), (100, 400))
  var program = on(8)
  for _ in 0..=4 { _ = program.report(windows, 8, 8) }
  program.wait(needed - 1)
  expect not program.gauge.is_stalled()
  program.wait(1)
  expect program.gauge.is_stalled()
  _ = program.report(1, 0, 0)
  expect program.gauge.is_stalled()
  _ = program.report(1, 1, 1)
  expect not program.gauge.is_stalled()
}

test "neither a sleep nor a host that was held up is a stall" {
  var asleep = on(0), held_up = on(8)
  asleep.wait(1000)
  expect not asleep.gauge.is_stalled() and not held_up.gauge.tick(held_up.account, 1h, 10ms)
}

test "a batch on several workers begins again after a stall" {
  var program = on(2)
  for _ in 0..16 { _ = program.report(2, 1, 1) }
  expect program.report(100, 1, 1) is none
  for _ in 1..16 { expect program.report(2, 1, 1) is none }
  expect program.report(2, 1, 1) is some(rate) and (rate - 50.0).abs() < 1e-6
}
