import ./meter { Measurement }

// It has had few units in a window, and then two reports of work with no job ended.
fn coarse() -> Counting {
  var counting = Counting.new()
  _ = counting.see_report(5, follows_silence: false)
  counting.see_window(5.0)
  expect counting.is_whole_jobs()
  for _ in 0..2 { _ = counting.see_report(5, follows_silence: false) }
  counting
}

test "a unit is coarse if a few come while no job ends, and fine if eight do" {
  var counting = coarse()
  _ = counting.see_report(7, follows_silence: false)
  expect counting.is_coarse()
  _ = counting.see_report(8, follows_silence: false)
  expect not counting.needs_batches()
}

test "a unit that one batch showed to be fine is only coarse again if no work has come since" {
  var counting = coarse()
  measured = Measurement { workers: 1, rate: 800.0 }
  counting.see_batch(FullBatch { measured, job_time: 1s, has_more_units_than_jobs: true }, 10ms)
  expect not counting.needs_batches()
  has_reported = each(false, true)
  if has_reported { _ = counting.see_report(5, follows_silence: false) }
  counting.see_window(5.0)
  expect counting.is_coarse() == not has_reported and counting.needs_batches()
}
