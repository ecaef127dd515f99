test "more workers each go slower, and a job that's under way feels it" {
  phase = Phase { jobs: [10ms, 10ms], scaling: :listed([1.0]) }
  var crew = Crew.new(phase, 1s)
  expect crew.next_job_end() is none
  crew.staff(1)
  expect crew.next_job_end() == 1010ms
  crew.advance(1004ms)
  crew.staff(2)
  expect crew.next_job_end() == 1016ms
  crew.finish_job(1016ms)
  crew.staff(1)
  expect crew.next_job_end() == 1020ms and crew.unfinished_jobs() == 1
  expect crew.take_progress() == 16_000.0 and crew.take_progress() == 0.0
}

test "an interrupted job repeats some of its work, but no more than it had done" {
  (redo, lost) = each((1ms, 1ms), (1s, 4ms))
  phase = Phase { jobs: [10ms, 20ms, 99ms] }
  var crew = Crew.new(phase, 0s)
  crew.staff(2)
  crew.advance(4ms)
  expect crew.interrupt(redo) == lost and crew.unfinished_jobs() == 3
  expect crew.next_job_end() == 10ms
  crew.finish_job(10ms)
  crew.staff(1)
  expect crew.next_job_end() == 26ms + lost
}
