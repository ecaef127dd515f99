// The workers of one simulated program, getting through one phase.
//
// They all go at the same pace, which depends on how many there are. So the crew keeps one
// odometer, the work that a worker has done, and each job is stored as the reading at which it
// ends. A change of pace then touches no job. Work is in microseconds at the pace of a lone worker.
import ../workload { Phase }

type Running { end: F64, length: F64 }
type Suspended { left: F64, length: F64 }

pub type Crew {
  phase: read Phase,
  next_job: Size = 0,
  // There's one for each worker, and the one that ends first is last.
  running: List<Running> = [],
  suspended: List<Suspended> = [],
  odometer: F64 = 0.0,
  pace: F64 = 1.0,
  now: Duration,
  unreported: F64 = 0.0,
}

pub fn Crew.new(phase: read Phase, now: Duration) -> Crew { Crew { phase, now } }

pub fn Crew.workers(self) -> Size { @running.size }

pub fn Crew.unfinished_jobs(self) -> Int {
  @phase.jobs.size - @next_job + @running.size + @suspended.size
}

// When the next job ends, if the workers don't change. It's none if there are no workers.
pub fn Crew.next_job_end(self) -> Duration? {
  micros = ((try @running.last()).end - @odometer) / @pace

  // A Duration stops at its largest value, which is later than any simulation may run.
  @now + micros.round().to_int_clamped() * 1us
}

// Moves the time on, to no later than the next job's end.
pub fn Crew.advance(edit self, now: Duration) {
  if @running.last() is some(job) {
    @work_until(min(@odometer + F64((now - @now).micros()) * @pace, job.end))
  }

  @now = now
}

fn Crew.work_until(edit self, reading: F64) {
  @unreported += (reading - @odometer) * F64(@running.size)
  @odometer = reading
}

// Ends the next job, at the time that `next_job_end` gave. Its worker is gone until `staff` is
// called.
pub fn Crew.finish_job(edit self, now: Duration) {
  @work_until(@running[@running.size - 1].end)
  _ = @running.pop()
  @now = now
}

// Starts jobs, interrupted ones first, until there are this many workers.
pub fn Crew.staff(edit self, workers: Size) {
  require @workers() <= workers <= @unfinished_jobs()

  while @running.size < workers {
    job = @suspended.pop() else @fresh_job()
    end = @odometer + job.left
    @running.insert(@running.partition_point(other => other.end > end), Running {
      end,
      length: job.length,
    })
  }

  @set_pace()
}

fn Crew.fresh_job(edit self) -> Suspended {
  length = F64(@phase.jobs[@next_job].micros())
  @next_job += 1
  Suspended { left: length, length }
}

// Stops a worker in the middle of its job, and returns the work that has to be repeated. The job
// that ends last is the one that's stopped, so the one that ends first always gets there.
pub fn Crew.interrupt(edit self, redo: Duration) -> Duration {
  require @workers() >= 2

  job = @running.remove(0)
  left = job.end - @odometer
  lost = min(max(job.length - left, 0.0), F64(redo.micros()))
  @suspended.push(Suspended { left: left + lost, length: job.length })
  @set_pace()
  lost.round().to_int_clamped() * 1us
}

fn Crew.set_pace(edit self) {
  if @running.size > 0 {
    @pace = @phase.scaling.speedup(@running.size) / F64(@running.size)
  }
}

// Returns the work that has been done since the last call.
pub fn Crew.take_progress(edit self) -> F64 { replace(edit @unreported, 0.0) }
