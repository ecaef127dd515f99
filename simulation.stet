// A simulated kernel, which hosts the allocator and runs programs on it. The same inputs always
// give the same run.

pub module

import random

import ./corescale { Allocator, Cores, Move, Pid, Problem, Profile, Settings, Speedup }
import ./simulator/crew { Crew }
import ./workload { Fraction, Program }

pub data Machine {
  cores: Cores,
  settings: Settings = Settings {},
  // Each progress report is wrong by a random share of itself, of up to this much either way.
  noise: Fraction = 0.0,
  seed: u64 = 0,
}

// A program's pid is its position, both in the list that was run and in `outcomes`.
pub data Run { cores: Cores, outcomes: List<Outcome>, moves: List<Move> }

pub data Outcome {
  name: Text,
  arrived: Duration,
  finished: Duration,
  // Each change in the program's cores, in order of time. It had none before the first.
  allocation: List<Share> = [],
  // How many of its jobs were interrupted, and the work that they had to repeat.
  interruptions: Size = 0,
  repeated: Duration = 0s,
  // Its speedup table when it finished.
  speedups: List<Speedup> = [],
  // For its next run. There's none if it was given none, and was never measured.
  profile: Profile? = none,
}

pub data Share { from: Duration, cores: Size }

// The run needs more time than a Duration can count, or more work than a progress report can.
pub data TooLong {}

TooLong is Shown {
  fn text(self) -> Text { "the simulation has more time or work than it can count" }
}

// Half of a Duration's range, so that a time that was clamped is never taken for a real one.
const end_of_time = (1 << 59) * 1us

// Runs the programs until all of them have finished.
pub fn run(machine: Machine, programs: [Program]) -> Run fails TooLong {
  var kernel = Kernel.new(machine, programs)
  kernel.run_to_end() catch Problem(problem) {
    panic("the kernel misused its allocator: {problem}")
  }

  Run { cores: machine.cores, outcomes: take kernel.outcomes, moves: take kernel.moves }
}

// When the last program finished.
pub fn Run.finished(self) -> Duration { @outcomes.map(outcome => outcome.finished).max() else 0s }

pub fn Run.mean_turnaround(self) -> Duration {
  if @outcomes.is_empty() { return 0s }
  var total: i128 = 0
  for outcome in @outcomes { total += outcome.turnaround().micros() }
  Int(total / @outcomes.size) * 1us
}

// The time from the program's arrival to its finish.
pub fn Outcome.turnaround(self) -> Duration { @finished - @arrived }

pub fn Outcome.cores_at(self, time: Duration) -> Size {
  changes = @allocation.partition_point(share => share.from <= time)
  if changes == 0 { 0 } else { @allocation[changes - 1].cores }
}

// The mean number of cores that the program had between two times.
pub fn Outcome.mean_cores(self, from: Duration, to: Duration) -> F64 {
  require from <= to

  var cores = @cores_at(from), at = from, total = 0.0
  if from == to { return F64(cores) }
  for share in @allocation[@allocation.partition_point(share => share.from <= from)..] {
    if share.from >= to { break }
    total += F64(cores) * F64((share.from - at).micros())
    (cores, at) = (share.cores, share.from)
  }

  (total + F64(cores) * F64((to - at).micros())) / F64((to - from).micros())
}

// Only the last change at each instant is kept.
fn Outcome.add_cores(edit self, change: Int, now: Duration) {
  cores = (@allocation.last()?.cores else 0) + change
  if @allocation.last()?.from == now { _ = @allocation.pop() }
  if cores != (@allocation.last()?.cores else 0) { @allocation.push(Share { from: now, cores }) }
}

// At one instant, things happen in this order. So programs that arrive together are all known to
// the allocator before any of them starts a worker.
type Happening = job_ends | wakes | starts_workers

// A process has one event at a time. One whose serial isn't the process's has been replaced.
type Event { at: Duration, happening: Happening, pid: Pid, serial: Int }

fn is_earlier(a: Event, b: Event) -> Bool {
  if a.at != b.at { return a.at < b.at }
  (Int(a.happening), a.pid) < (Int(b.happening), b.pid)
}

type Process { phase: Size = 0, crew: Crew, serial: Int = 0 }

type Kernel {
  machine: Machine,
  programs: [Program],
  allocator: Allocator,
  processes: List<Process>,
  outcomes: List<Outcome>,
  rng: random.Rng,
  // The programs that have a core.
  running: Set<Pid> = Set(),
  events: Heap<Event> = Heap(),
  moves: List<Move> = [],
  now: Duration = 0s,
}

fn Kernel.new(machine: Machine, programs: [Program]) -> Kernel {
  var processes = List<Process>()
  for program in programs {
    processes.push(Process { crew: Crew.new(program.phases[0], 0s) })
  }

  Kernel {
    machine,
    programs,
    allocator: Allocator.new(machine.cores, machine.settings),
    processes,
    outcomes: programs.map(it => Outcome {
      name: it.name,
      arrived: it.arrives,
      finished: it.arrives,
    }),
    rng: random.new(machine.seed),
  }
}

fn Kernel.run_to_end(edit self) {
  for pid, program in @programs {
    @schedule(pid, :wakes, program.arrives + program.phases[0].wait)
  }

  while @events.peek() is some(next) {
    event = copy next
    if event.serial != @processes[event.pid].serial {
      @events.pop(is_earlier)
    } else if event.at > end_of_time {
      fail TooLong {}
    } else if @allocator.next_tick < event.at and @running.size > 0 {
      @now = max(@now, @allocator.next_tick)
      @tick()
    } else {
      @events.pop(is_earlier)
      @now = event.at
      match event.happening {
        :job_ends => @end_job(event.pid)
        :wakes => @wake(event.pid)
        :starts_workers => @reach_safe_point(event.pid)
      }
    }

    @carry_out_moves()
  }
}

fn Kernel.schedule(edit self, pid: Pid, happening: Happening, at: Duration) {
  @processes[pid].serial += 1
  @events.push(Event { at, happening, pid, serial: @processes[pid].serial }, is_earlier)
}

fn Kernel.schedule_job_end(edit self, pid: Pid) {
  at = @processes[pid].crew.next_job_end() else panic("a running program keeps a worker")
  @schedule(pid, :job_ends, at)
}

fn Kernel.tick(edit self) {
  for pid in @running.keys() { @report(pid) }
  @allocator.tick(@now)
}

// Reports progress in nanoseconds of work. Besides each tick, that's done whenever a program's
// workers change, so that its next window starts there and then.
fn Kernel.report(edit self, pid: Pid) {
  edit crew = @processes[pid].crew
  crew.advance(@now)
  error = @machine.noise * (2.0 * @rng.float() - 1.0)
  work = (crew.take_progress() * 1000.0 * (1.0 + error)).round().to_int(0, 1 << 56)
    else fail TooLong {}
  @allocator.report(pid, work, @now)
}

// A program can use a core for each job that it has left.
fn Kernel.limit(self, pid: Pid) -> Int {
  min(@processes[pid].crew.unfinished_jobs(), @machine.cores)
}

fn Kernel.wake(edit self, pid: Pid) {
  if @processes[pid].phase == 0 {
    @allocator.admit(pid, @limit(pid), @now, @programs[pid].profile, @programs[pid].floor)
  } else {
    @allocator.set_limit(pid, @limit(pid), @now)
    @allocator.wake(pid, @now)
  }
}

fn Kernel.reach_safe_point(edit self, pid: Pid) {
  before = @allocator.status(pid)?.workers
  workers = @allocator.safe_point(pid, @now)
  edit crew = @processes[pid].crew
  crew.advance(@now)
  crew.staff(workers)
  if before != workers { @report(pid) }
  @schedule_job_end(pid)
}

fn Kernel.end_job(edit self, pid: Pid) {
  edit crew = @processes[pid].crew
  crew.finish_job(@now)
  if crew.unfinished_jobs() == 0 { return @end_phase(pid) }
  has_next_job = crew.unfinished_jobs() > crew.workers()
  if not has_next_job { crew.staff(crew.workers()) }
  @allocator.set_limit(pid, @limit(pid), @now)
  if has_next_job { return @reach_safe_point(pid) }

  // The worker has nothing left to do, and the lower limit has released its core.
  @report(pid)
  @schedule_job_end(pid)
}

fn Kernel.end_phase(edit self, pid: Pid) {
  @report(pid)
  @processes[pid].phase += 1
  phase = @programs[pid].phases.get(@processes[pid].phase) else return @exit(pid)
  @processes[pid].crew = Crew.new(phase, @now)
  if phase.wait == 0s {
    @allocator.set_limit(pid, @limit(pid), @now)
    @reach_safe_point(pid)
  } else {
    _ = @running.swap_remove(pid)
    @allocator.sleep(pid, @now)
    @schedule(pid, :wakes, @now + phase.wait)
  }
}

fn Kernel.exit(edit self, pid: Pid) {
  @outcomes[pid].finished = @now
  @outcomes[pid].speedups = @allocator.speedups(pid) else panic("it hasn't exited yet")
  @outcomes[pid].profile = @allocator.profile(pid)
  _ = @running.swap_remove(pid)
  @allocator.exit(pid, @now)
}

fn Kernel.carry_out_moves(edit self) {
  for move in @allocator.take_moves() {
    if move.donor is some(pid) {
      @outcomes[pid].add_cores(-move.cores, @now)
      if move.interrupts { @interrupt(pid) }
    }

    if move.receiver is some(pid) {
      @outcomes[pid].add_cores(move.cores, @now)
      if move.reason is :first_core {
        @running.add(pid)
        @schedule(pid, :starts_workers, @now)
      }
    }

    @moves.push(move)
  }
}

fn Kernel.interrupt(edit self, pid: Pid) {
  @report(pid)
  @outcomes[pid].repeated += @processes[pid].crew.interrupt(@programs[pid].redo)
  @outcomes[pid].interruptions += 1
  @schedule_job_end(pid)
}
