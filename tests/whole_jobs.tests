// Programs that only know how many of their jobs have ended, and programs that stall. The
// simulation can't show either, since it counts work as it's done.
import corescale { Allocator, Profile, Settings }
import workload { Law, Phase, varied_jobs }
import /simulator/crew { Crew }

const choked = Law { serial: 1.0, crosstalk: 0.1 }
const tenths: [Duration; 3] = [50ms, 100ms, 150ms]

fn phase(jobs: Size, lengths: [Duration], law: Law = Law {}) -> Phase {
  Phase { jobs: List.filled_by(jobs, i => lengths[i % lengths.size]), scaling: :law(law) }
}

// Just before each tick, a host reports how many jobs have ended since the last.
type Reports = with_zeros | without_zeros

type Runner { phase: Size = 0, crew: Crew, ended: Size = 0, finished: Duration? = none }

// Runs programs on 16 cores, and returns when each finished. An interrupted job starts over.
fn run(
  programs: [List<Phase>],
  reports: Reports,
  settings: Settings = Settings {},
) -> List<Duration> {
  var allocator = Allocator.new(16, settings), runners = List<Runner>()
  for pid, phases in programs {
    runners.push(Runner { crew: Crew.new(phases[0], 0s) })
    allocator.admit(pid, phases[0].jobs.size, 0s)
  }

  for pid, edit runner in runners { runner.crew.staff(allocator.safe_point(pid, 0s)) }
  while runners.any(runner => runner.finished is none) {
    next = runners.find_min_by(runner => runner.crew.next_job_end() else 1000h) else 0
    now = min(runners[next].crew.next_job_end() else 1000h, allocator.next_tick)
    if runners[next].crew.next_job_end() == now {
      runners[next].end_job(edit allocator, next, programs[next], now)
      continue
    }

    for pid, edit runner in runners {
      if runner.finished is none and (runner.ended > 0 or reports is :with_zeros) {
        allocator.report(pid, replace(edit runner.ended, 0), now)
      }
    }

    allocator.tick(now)
    for move in allocator.take_moves() {
      if move.interrupts and move.donor is some(pid) {
        runners[pid].crew.advance(now)
        _ = runners[pid].crew.interrupt(1000h)
      }
    }
  }

  runners.filter_map(runner => runner.finished)
}

// The limit is kept to the jobs that are left in the phase.
fn Runner.end_job(edit self, edit allocator: Allocator, pid: Int, phases: [Phase], now: Duration) {
  from phases

  @crew.finish_job(now)
  @ended += 1
  if @crew.unfinished_jobs() == 0 {
    @phase += 1
    if @phase == phases.size {
      @finished = now
      return allocator.exit(pid, now)
    }

    @crew = Crew.new(phases[@phase], now)
    allocator.set_limit(pid, @crew.unfinished_jobs(), now)
  }

  workers = min(allocator.safe_point(pid, now), @crew.unfinished_jobs())
  allocator.set_limit(pid, @crew.unfinished_jobs(), now)
  @crew.staff(workers)
}

fn time_alone(
  take phases: List<Phase>,
  reports: Reports,
  settings: Settings = Settings {},
) -> Duration {
  run([phases], reports, settings)[0]
}

test "a test runner that only counts whole jobs gets the machine, with or without its zeros" {
  phases: List<Phase> = [phase(1500, tenths)]
  expect time_alone(phases, :with_zeros, Settings { policy: :equal_split }) == 9450ms
  expect time_alone(phases, each(Reports.all)) <= 19s
}

test "a test runner that gets slower with more cores is found out" {
  expect time_alone([phase(300, tenths, choked)], each(Reports.all)) <= 37s
}

// Every 10 ms each worker reaches a safe point. Program 0 scales perfectly while it isn't hung, and
// program 1 gains a fifth as much. Returns their cores after each tick.
fn cores_with_hangs(
  reports: Reports,
  end: Duration,
  hangs: fn(Duration) -> Bool,
) -> List<[Int; 2]> {
  var allocator = Allocator.new(16)
  for pid in 0..2 { allocator.admit(pid, 16, 0s) }
  run_with_hangs(edit allocator, reports, end, hangs)
}

// The same, for two programs that have just been admitted.
fn run_with_hangs(
  edit allocator: Allocator,
  reports: Reports,
  end: Duration,
  hangs: fn(Duration) -> Bool,
) -> List<[Int; 2]> {
  var now = 0s, workers = [allocator.status(0)?.workers else 0, 0], cores = List<[Int; 2]>()
  while now < end {
    is_hung = hangs(now)
    for pid in Int(is_hung)..2 {
      for _ in 0..max(workers[pid], 1) { workers[pid] = allocator.safe_point(pid, now) }
    }

    now += 10ms
    if not is_hung or reports is :with_zeros {
      allocator.report(0, if is_hung { 0 } else { 100 * workers[0] }, now)
    }

    allocator.report(1, 80 + 20 * workers[1], now)
    allocator.tick(now)
    for move in allocator.take_moves() {
      if move.interrupts and move.donor is some(pid) { workers[pid] -= 1 }
    }

    cores.push([allocator.status(0)?.cores else 0, allocator.status(1)?.cores else 0])
  }

  cores
}

test "a program that hangs loses its cores to one that gains, with or without its zeros" {
  cores = cores_with_hangs(each(Reports.all), 20s, now => now >= 5s)
  expect cores[499][0] > 8 and cores[549][1] >= 14
  expect cores[549..].all(it => it[0] == 1)
}

table Length | time: Duration {
  tiny       | 4ms
  short      | 15ms
  medium     | 100ms
  long       | 700ms
}

// Each has the count that's best for it.
table Scales     | serial: F64 | crosstalk: F64 | best: Int {
  perfectly      | 0.0         | 0.0            | 16
  poorly         | 0.3         | 0.0            | 16
  to_a_wide_peak | 0.1         | 0.01           | 9
  backwards      | 1.0         | 0.1            | 1
}

type Mix = equal | in_turn | varied

data Steady { length: Length, mix: Mix, scales: Scales, seed: u8 }

fn Steady.phase(self, count: Size) -> Phase {
  time = @length.time
  lengths: List<Duration> = match @mix {
    :equal => [time]
    :in_turn => [time / 2, time, time * 3 / 2]
    :varied => varied_jobs(count, time, @seed)
  }

  phase(count, lengths, Law { serial: @scales.serial, crosstalk: @scales.crosstalk })
}

// How long the phase takes on its best count, with no worker ever idle.
fn Steady.best_time(self, count: Size) -> Duration {
  work = @phase(count)
  micros = F64(work.jobs.sum(job => job.micros())) / work.scaling.speedup(@scales.best)
  micros.to_int_clamped() * 1us
}

// It takes about 30 jobs' length to be measured on 1, 2, 4 and 8 cores, or 40 windows.
fn Steady.time_to_grow(self) -> Duration { @length.time * 30 + 400ms }

fn expect_near_best(steady: Steady) {
  phases: List<Phase> = [steady.phase(900)]
  time = time_alone(phases, :with_zeros)
  expect time <= steady.best_time(900) * 115 / 100 + steady.time_to_grow()
  expect time <= time_alone(phases, :with_zeros, Settings { trial_interval: none }) * 115 / 100
  expect time == time_alone(phases, :without_zeros)
}

test "whatever its jobs, a program does about as well as on its best count, zeros or not" (
  steady: Steady,
) {
  set_time_limit(120s)
  expect_near_best(steady)
}

test "a run of short jobs in one trial's batch doesn't make a false peak" {
  expect_near_best(Steady { length: :medium, mix: :varied, scales: :poorly, seed: each(41, 185) })
}

type PhaseJobs = Int where 16 <= it <= 80

test "barriers don't keep a program that counts whole jobs from its cores" (
  length: Length,
  mix: Mix,
  jobs: PhaseJobs,
) {
  set_time_limit(120s)
  steady = Steady { length, mix, scales: :perfectly, seed: 0 }
  phases = List.filled(1500 / jobs, steady.phase(jobs))
  equal_split = time_alone(phases, :with_zeros, Settings { policy: :equal_split })
  expect time_alone(phases, :with_zeros) <= equal_split * 115 / 100 + steady.time_to_grow()
}

// Unnoticed, it would take 1,500 jobs' length on one core.
test "a program that counts whole jobs is noticed when it begins to scale" (
  length: Length,
  mix: Mix,
  seed: u8,
) {
  set_time_limit(120s)
  early = Steady { length, mix, scales: :backwards, seed }
  late = Steady { ..early, scales: :perfectly }
  expect time_alone([early.phase(100), late.phase(1500)], :with_zeros)
    <= early.best_time(100) + late.best_time(1500) + length.time * 200 + 2s
}

// The first would have 15 cores if it took no time to measure, and the second has the last core.
test "two programs that count whole jobs each get what they gain from" (
  first: (Length, Mix),
  second: (Length, Mix),
  gains_nothing: Bool,
) {
  set_time_limit(120s)
  build = Steady { length: first.0, mix: first.1, scales: :perfectly, seed: 1 }
  scales: Scales = if gains_nothing { :backwards } else { :poorly }
  suite = Steady { length: second.0, mix: second.1, scales, seed: 2 }
  jobs = (200 * max(first.0.time, second.0.time).ms() + 4000) * 15 / first.0.time.ms()
  if jobs > 30_000 { return }
  work = build.best_time(jobs) * 16 / 15
  programs: List<List<Phase>> = [[build.phase(jobs)], [suite.phase(work.ms() / second.0.time.ms())]]
  expect run(programs, :with_zeros)[0] <= work * 115 / 100 + build.time_to_grow()
}

type Ticks = Int where 1 <= it <= 300

test "a program loses its cores within half a second whenever it hangs, and has them back after" (
  reports: Reports,
  runs: Ticks,
  hangs: Ticks,
) {
  // It runs for a while, hangs for a while, and does both again.
  (working, period) = (runs + 100, runs + 100 + hangs + 50)
  cores = cores_with_hangs(reports, period * 2 * 10ms, now => now.ms() / 10 % period >= working)
  for start in [0, period] {
    expect cores[start + working - 50..start + working].any(it => it[0] >= 14)
    expect cores[start + working + 49..start + period].all(it => it[0] == 1)
  }
}

test "a batch that began with a phase's last job isn't carried on with the next phase's workers" {
  expect time_alone(List.filled(45, phase(33, [4ms])), :with_zeros) <= 1s
}

test "a trial that began with a phase's last job doesn't hold the next phase to two cores" {
  phases = List.filled(78, phase(19, tenths))
  expect time_alone(phases, :with_zeros)
    <= time_alone(phases, :with_zeros, Settings { trial_interval: none }) * 115 / 100
}

// A host can't tell this from a hang. The suite would take 45 s on the one core that it had.
test "a program that counts whole jobs loses its cores while they're all far longer than before" {
  build: List<Phase> = [phase(800, tenths), phase(16, [30s]), phase(1500, tenths)]
  suite: List<Phase> = [phase(2250, [20ms], Law { serial: 0.2 })]
  expect run([build, suite], each(Reports.all))[1] <= 20s
}

test "a program that was wrongly taken to have stalled has its cores back when a job ends" {
  phases: List<Phase> = [phase(800, tenths), phase(16, [5s]), phase(1500, tenths)]

  // The two large phases take 18 s. The first long job runs alone, and so does the second, which
  // starts before the first is reported. The other 14 run together.
  expect time_alone(phases, each(Reports.all)) <= 18s + 5s * 3
}

// Its first batch is a third as fast as the rest, so it seems to gain more than its neighbor does.
test "a baseline that's in doubt is put right for a program that counts whole jobs too" {
  law = Law { serial: 0.02 }
  slow_starter: List<Phase> = [phase(17, [300ms], law), phase(60_000, tenths, law)]
  neighbor: List<Phase> = [phase(30_000, tenths)]

  // The neighbor takes 200 s on 15 cores. Otherwise it has one until the other ends, after 500 s.
  expect run([slow_starter, neighbor], :with_zeros)[1] <= 200s + 100ms * 2000
}

test "a program that hangs from the start loses the cores that its profile won" {
  var first = Allocator.new(16), second = Allocator.new(16)
  for pid in 0..2 { first.admit(pid, 16, 0s) }
  _ = run_with_hangs(edit first, :with_zeros, 5s, _ => false)
  second.admit(0, 16, 0s, first.profile(0))
  second.admit(1, 16, 0s)
  expect second.safe_point(0, 0s) == 15
  cores = run_with_hangs(edit second, each(Reports.all), 2s, _ => true)
  expect cores[59][1] >= 14 and cores[59..].all(it => it[0] == 1)
  expect second.profile(0) == first.profile(0)
}
