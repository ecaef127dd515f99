// A host that reports only just before each tick, in ways that the simulation doesn't. It calls a
// safe point as each job ends, keeps a program's limit to the jobs that are left in its phase, and
// starts an interrupted job over. Its programs don't sleep.
import corescale { Allocator, Floor, Pid, Profile, Settings }
import simulation { Outcome, Share }
import workload { Phase, Program }
import /simulator/crew { Crew }
import ./programs { program }

// Work that's counted as it's done is in whole units of this much of one core's time, and the
// remainder is carried on.
pub type Counts = whole_jobs | as_done(Duration)

// A tick's work is reported as one sum, or a unit at a time, or divided evenly among the workers.
pub type Reports = with_zeros | without_zeros | one_by_one | for_each_worker

pub data Guest { program: Program, counts: Counts = :whole_jobs, reports: Reports = :with_zeros }

pub fn guest(
  take phases: List<Phase>,
  counts: Counts = :whole_jobs,
  reports: Reports = :with_zeros,
  profile: Profile? = none,
  floor: Floor = 1,
) -> Guest {
  Guest { program: program(phases, profile, floor), counts, reports }
}

type Stage = expected | running | finished

type Runner {
  pid: Pid,
  guest: read Guest,
  stage: Stage = :expected,
  phase: Size = 0,
  crew: Crew,
  // The jobs that have ended and the microseconds of work that haven't been reported.
  ended: Size = 0,
  done: F64 = 0.0,
}

// Runs programs on 16 cores, until all of them have finished.
pub fn run(guests: [Guest], settings: Settings = Settings {}) -> List<Outcome> {
  var allocator = Allocator.new(16, settings), runners = List<Runner>()
  var outcomes = guests.map(it => Outcome { name: "p", arrived: it.program.arrives, finished: 0s })
  for pid, it in guests {
    runners.push(Runner { pid, guest: it, crew: Crew.new(it.program.phases[0], 0s) })
  }

  while runners.any(runner => runner.stage is not :finished) {
    next = runners.find_min_by(runner => runner.next_event()) else 0
    now = min(runners[next].next_event(), allocator.next_tick)
    if runners[next].next_event() > now {
      for edit runner in runners { runner.report(edit allocator, now) }
      allocator.tick(now)
    } else if runners[next].stage is :expected {
      admit_arrivals(edit runners, edit allocator, now)
    } else {
      runners[next].end_job(edit allocator, edit outcomes[next], now)
    }

    for move in allocator.take_moves() {
      if move.receiver is some(pid) { add_cores(edit outcomes[pid], move.cores, now) }
      donor = move.donor else continue
      add_cores(edit outcomes[donor], -move.cores, now)
      if move.interrupts {
        runners[donor].crew.advance(now)
        _ = runners[donor].crew.interrupt(1000h)
        outcomes[donor].interruptions += 1
      }
    }
  }

  outcomes
}

pub fn run_alone(guest: Guest, settings: Settings = Settings {}) -> Outcome {
  run([guest], settings)[0]
}

fn add_cores(edit outcome: Outcome, change: Int, now: Duration) {
  outcome.allocation.push(Share { from: now, cores: outcome.cores_at(now) + change })
}

fn Runner.next_event(self) -> Duration {
  if @stage is :expected { @guest.program.arrives } else { @crew.next_job_end() else 1000h }
}

// Programs that arrive together are all admitted before any of them starts a worker.
fn admit_arrivals(edit runners: List<Runner>, edit allocator: Allocator, now: Duration) {
  for runner in runners {
    Program { phases, arrives, profile, floor, .. } = runner.guest.program
    if arrives == now {
      allocator.admit(runner.pid, phases[0].jobs.size, now, profile, floor)
    }
  }

  for edit runner in runners {
    if runner.guest.program.arrives != now { continue }
    runner.stage = :running
    runner.crew.advance(now)
    runner.crew.staff(allocator.safe_point(runner.pid, now))
  }
}

fn Runner.report(edit self, edit allocator: Allocator, now: Duration) {
  if @stage is not :running { return }
  work = @take_work(now)
  match @guest.reports {
    :with_zeros => allocator.report(@pid, work, now)
    :without_zeros => if work > 0 { allocator.report(@pid, work, now) }
    :one_by_one => for _ in 0..work { allocator.report(@pid, 1, now) }
    :for_each_worker => {
      workers = @crew.workers()
      for worker in 0..workers { allocator.report(@pid, (work + worker) / workers, now) }
    }
  }
}

fn Runner.take_work(edit self, now: Duration) -> Size {
  :as_done(unit) = @guest.counts else return replace(edit @ended, 0)
  @crew.advance(now)
  @done += @crew.take_progress()
  units = (@done / F64(unit.micros())).floor()
  @done -= units * F64(unit.micros())
  units.to_int_clamped(0, 1 << 56)
}

fn Runner.end_job(edit self, edit allocator: Allocator, edit outcome: Outcome, now: Duration) {
  @crew.finish_job(now)
  @ended += 1

  // Its last jobs run on ever fewer cores, which would crowd the table that it ran by.
  if @crew.unfinished_jobs() == 16 { outcome.speedups = allocator.speedups(@pid) else [] }
  if @crew.unfinished_jobs() == 0 {
    @phase += 1
    if @phase == @guest.program.phases.size {
      (@stage, outcome.finished, outcome.profile) = (:finished, now, allocator.profile(@pid))
      return allocator.exit(@pid, now)
    }

    @done += @crew.take_progress()
    @crew = Crew.new(@guest.program.phases[@phase], now)
    allocator.set_limit(@pid, @crew.unfinished_jobs(), now)
  }

  workers = min(allocator.safe_point(@pid, now), @crew.unfinished_jobs())
  allocator.set_limit(@pid, @crew.unfinished_jobs(), now)
  @crew.staff(workers)
}
