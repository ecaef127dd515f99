// Programs that only know how many of their jobs have ended, and programs that stall. The
// simulation can't show either, since it counts work as it's done.
import corescale { Allocator, Settings }
import workload { Law, Phase }
import /simulator/crew { Crew }

const choked = Law { serial: 1.0, crosstalk: 0.1 }
const tenths: [Duration; 3] = [50ms, 100ms, 150ms]

fn phase(jobs: Size, lengths: [Duration], law: Law = Law {}) -> Phase {
  Phase { jobs: List.filled_by(jobs, i => lengths[i % lengths.size]), scaling: :law(law) }
}

// Just before each tick, a host reports how many jobs have ended since the last.
type Reports = with_zeros | without_zeros

type Runner { phase: Size = 0, crew: Crew, ended: Size = 0, finished: Duration? = none }

// Runs programs on 16 cores, and returns when each finished. An interrupted job starts over.
fn run(
  programs: [List<Phase>],
  reports: Reports,
  settings: Settings = Settings {},
) -> List<Duration> {
  var allocator = Allocator.new(16, settings), runners = List<Runner>()
  for pid, phases in programs {
    runners.push(Runner { crew: Crew.new(phases[0], 0s) })
    allocator.admit(pid, phases[0].jobs.size, 0s)
  }

  for pid, edit runner in runners { runner.crew.staff(allocator.safe_point(pid, 0s)) }
  while runners.any(runner => runner.finished is none) {
    next = runners.find_min_by(runner => runner.crew.next_job_end() else 1000h) else 0
    now = min(runners[next].crew.next_job_end() else 1000h, allocator.next_tick)
    if runners[next].crew.next_job_end() == now {
      runners[next].end_job(edit allocator, next, programs[next], now)
      continue
    }

    for pid, edit runner in runners {
      if runner.finished is none and (runner.ended > 0 or reports is :with_zeros) {
        allocator.report(pid, replace(edit runner.ended, 0), now)
      }
    }

    allocator.tick(now)
    for move in allocator.take_moves() {
      if move.interrupts and move.donor is some(pid) {
        runners[pid].crew.advance(now)
        _ = runners[pid].crew.interrupt(1000h)
      }
    }
  }

  runners.filter_map(runner => runner.finished)
}

// The limit is kept to the jobs that are left in the phase.
fn Runner.end_job(edit self, edit allocator: Allocator, pid: Int, phases: [Phase], now: Duration) {
  from phases

  @crew.finish_job(now)
  @ended += 1
  if @crew.unfinished_jobs() == 0 {
    @phase += 1
    if @phase == phases.size {
      @finished = now
      return allocator.exit(pid, now)
    }

    @crew = Crew.new(phases[@phase], now)
  }

  allocator.set_limit(pid, @crew.unfinished_jobs(), now)
  workers = allocator.safe_point(pid, now)
  @crew.staff(workers)
}

fn time_alone(
  take phases: List<Phase>,
  reports: Reports,
  settings: Settings = Settings {},
) -> Duration {
  run([phases], reports, settings)[0]
}

test "a test runner that only counts whole jobs gets the machine, with or without its zeros" {
  phases: List<Phase> = [phase(1500, tenths)]
  expect time_alone(phases, :with_zeros, Settings { policy: :equal_split }) == 9450ms
  expect time_alone(phases, each(Reports.all)) <= 19s
}

test "a test runner that gets slower with more cores is found out" {
  expect time_alone([phase(300, tenths, choked)], each(Reports.all)) <= 37s
}

// Every 10 ms each worker reaches a safe point. Program 0 scales perfectly while it isn't hung, and
// program 1 gains a fifth as much. Returns their cores after each tick.
fn cores_with_hangs(
  reports: Reports,
  end: Duration,
  hangs: fn(Duration) -> Bool,
) -> List<[Int; 2]> {
  var allocator = Allocator.new(16), now = 0s, workers = [0, 0], cores = List<[Int; 2]>()
  for pid in 0..2 { allocator.admit(pid, 16, now) }
  while now < end {
    is_hung = hangs(now)
    for pid in Int(is_hung)..2 {
      for _ in 0..max(workers[pid], 1) { workers[pid] = allocator.safe_point(pid, now) }
    }

    now += 10ms
    if not is_hung or reports is :with_zeros {
      allocator.report(0, if is_hung { 0 } else { 100 * workers[0] }, now)
    }

    allocator.report(1, 80 + 20 * workers[1], now)
    allocator.tick(now)
    for move in allocator.take_moves() {
      if move.interrupts and move.donor is some(pid) { workers[pid] -= 1 }
    }

    cores.push([allocator.status(0)?.cores else 0, allocator.status(1)?.cores else 0])
  }

  cores
}

test "a program that hangs loses its cores to one that gains, with or without its zeros" {
  cores = cores_with_hangs(each(Reports.all), 20s, now => now >= 5s)
  expect cores[499][0] > 8 and cores[549][1] >= 14
  expect cores[549..].all(it => it[0] == 1)
}
