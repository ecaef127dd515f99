// Programs with a floor that are measured, rightly or not, to gain nothing from some of its cores.
import corescale { Allocator, Floor, Settings }
import simulation { Machine, Outcome }
import workload { Law, Phase, Program }
import ./host { Guest, choked, fewest_cores, phase, tenths }

const no_trials = Settings { trial_interval: none }

// The program is alone, and counts whole jobs.
fn alone(take phases: List<Phase>, floor: Floor, settings: Settings) -> Outcome {
  host.run([Guest { program: floored(phases, floor) }], settings)[0]
}

test "a floor doesn't leave a program on a few cores once its jobs get longer" {
  phases = [phase(49, [2ms, 4ms, 6ms]), phase(3000, [250ms, 500ms, 750ms])]
  expect alone(phases, 6, Settings {}).finished <= 150s
}

test "nor does it with trials off" {
  expect alone([phase(17, tenths), phase(2000, [1s, 2s, 3s])], 6, no_trials).finished <= 420s
}

type AnyFloor = Int where 2 <= it <= 20
type FirstJobs = Int where 1 <= it <= 200
type Millis = Int where 2 <= it <= 400

// The first phase has this many jobs of about this length, and the second has 3,000.
fn changing(first: (Int, Duration), later: Duration) -> List<Phase> {
  [first, (3000, later)].map(((jobs, time)) => phase(jobs, [time / 2, time, time * 3 / 2]))
}

// Noticing a change in whole jobs can take 200 of them, as README.md says. A trial may find it at
// once in one run and not in the other.
fn expect_free_cores(phases: List<Phase>, floor: Floor, has_trials: Bool) {
  settings = if has_trials { Settings {} } else { no_trials }
  outcome = alone(phases, floor, settings)
  most = alone(phases, 1, settings).finished + phases[1].jobs[1] * 100 + 1s
  if has_trials {
    expect outcome.finished <= most + phases[1].jobs[1] * 100

    // It ends on the whole machine, or on a trial of a quarter fewer.
    expect outcome.cores_at(outcome.finished - phases[1].jobs[1] * 10) >= 12
  } else {
    expect outcome.finished <= most or is_left_by_margin(outcome)
  }
}

test "however a lone program's jobs change, its floor doesn't keep it from free cores" (
  floor: AnyFloor,
  first: (FirstJobs, Millis),
  later: Millis,
  has_trials: Bool,
) {
  set_time_limit(120s)
  expect_free_cores(changing((first.0, first.1 * 1ms), later * 1ms), floor, has_trials)
}

test "the slowest that was found to get its free cores still does" {
  expect_free_cores(changing((57, 19ms), 80ms), 10, has_trials: true)
}

test "batches on either side of the speed on one core still make a floor give way" {
  expect alone(changing((11, 11ms), 59ms), 2, Settings {}).finished <= 20s
}

// Whether its table showed no gain from more cores, and no more harm than the margin from those
// that it had. With trials off, nothing moves a program from there, whether or not it has a floor.
fn is_left_by_margin(outcome: Outcome) -> Bool {
  cores = outcome.cores_at(outcome.finished * 3 / 4)
  here = outcome.speedups.first_where(it => it.cores == cores) else return false
  outcome.speedups.all(it => it.speedup - here.speedup <= 51 * max(cores - it.cores, 0))
    and outcome.speedups.any(it => it.cores != cores and it.speedup >= here.speedup - cores)
}

test "with trials off, the margin alone can leave a program on a few cores, as README.md says" {
  (floor, first, later) = each((6, (48, 82ms), 530ms), (1, (18, 100ms), 205ms))
  expect is_left_by_margin(alone(changing(first, later), floor, no_trials))
}

// An interrupted job starts over.
fn floored(take phases: List<Phase>, floor: Floor = 6) -> Program {
  Program { name: "floored", phases, redo: 1h, floor }
}

fn build(jobs: Size, serial: F64, arrives: Duration) -> Program {
  Program { name: "build", phases: [phase(jobs, [20ms], Law { serial })], arrives, redo: 1h }
}

fn run(programs: [Program], noise: F64 = 0.0, seed: u64 = 0) -> List<Outcome> {
  simulation.run(Machine { cores: 16, noise, seed }, programs).outcomes
}

test "a floor doesn't keep cores from a build for a serial link" {
  linker = floored([phase(2000, [20ms]), phase(1500, [20ms], Law { serial: 1.0 })])
  expect run([linker, build(30_000, 0.01, 2s)])[1].turnaround() <= 49s
}

test "a floor doesn't keep the cores that trials bring to a program that they only slow" {
  expect run([floored([phase(3000, [20ms], choked)])])[0].finished <= 69s
}

test "a floor on a dip doesn't win cores from a build that gains more" {
  speedups = List.filled_by(15, i => 0.5 + F64(i) * 0.5)
  dip = floored([Phase { jobs: List.filled(12_000, 20ms), scaling: :listed(speedups) }], floor: 2)
  expect run([dip, build(12_000, 0.02, 5s)])[1].turnaround() <= 24s
}

test "a suite that gains a little keeps its floor through noise" {
  suite = floored([phase(3000, [20ms], Law { serial: 0.2 })])
  outcomes = run([suite, build(12_000, 0.01, 2s)], noise: 0.1, seed: u64(each(0..20)))
  expect fewest_cores(outcomes[0], 2s, 18s) >= 6
}

test "so does one that counts whole jobs" {
  suite = Guest { program: floored([phase(1500, tenths, Law { serial: 0.2 })]) }
  rival = Guest { program: build(30_000, 0.01, 20s), counts: :as_done(1us) }
  expect fewest_cores(host.run([suite, rival])[0], 20s, 40s) >= 6
}

type Doublings = Int where 0 <= it <= 3
type Percent = Int where 1 <= it <= 60
type Harm = Int where 0 <= it <= 10

// Each core up to the peak adds `gain` percent of one core's speed, and each after it takes away
// `harm` percent of what's left.
fn peaked(peak: Int, gain: Percent, harm: Harm) -> Phase {
  speedups = List.filled_by(15, i => {
    best = 1.0 + F64(gain * (min(i + 2, peak) - 1)) / 100.0
    best * (1.0 - F64(harm) / 100.0).powi(max(i + 2 - peak, 0))
  })

  Phase { jobs: List.filled(10_000, 20ms), scaling: :listed(speedups) }
}

// The peak is a count that the program is measured on as it grows. Trials add a little to its mean.
test "beside a build, a floor keeps the cores that its program gains from, and no others" (
  floor: AnyFloor,
  doublings: Doublings,
  gain: Percent,
  harm: Harm,
) {
  set_time_limit(120s)
  peak = 1 << doublings
  outcome = run([floored([peaked(peak, gain, harm)], floor), build(20_000, 0.0, 2s)])[0]
  expect fewest_cores(outcome, 2s, 20s) >= min(floor, peak)
  expect outcome.mean_cores(3s, 20s) <= F64(min(floor, peak)) + 0.5
}

test "a floor keeps nothing for a later phase that's serial, or that more cores slow" (
  floor: AnyFloor,
  harm: Harm,
  is_build_first: Bool,
) {
  set_time_limit(120s)
  compile = phase(1000, [20ms])
  linker = floored([compile, peaked(1, 1, harm)], floor)
  outcome = run([linker, build(40_000, 0.01, if is_build_first { 0s } else { 3s })])[0]
  expect outcome.mean_cores(5s, 30s) <= 1.5
}

type SmallFloor = Int where 2 <= it <= 15
type Window = Int where 100 <= it <= 400

// Program 1 arrives at 1 s and scales perfectly. Just one of program 0's reports is wrong.
test "no one measurement costs a program its floor, however little it gains" (
  floor: SmallFloor,
  gain: Percent,
  wrong: Window,
  percent: u8,
) {
  var allocator = Allocator.new(16), workers = [0, 0]
  allocator.admit(0, 16, 0s, floor: floor)
  for window in 0..500 {
    now = window * 10ms
    if window == 100 { allocator.admit(1, 16, now) }
    for pid in 0..=Int(window >= 100) {
      for _ in 0..16 { workers[pid] = allocator.safe_point(pid, now) }
    }

    work = (100 + gain * (workers[0] - 1)) * if window == wrong { Int(percent) } else { 100 }
    allocator.report(0, work, now + 10ms)
    if window >= 100 { allocator.report(1, 1000 * workers[1], now + 10ms) }
    allocator.tick(now + 10ms)
    expect window < 100 or workers[0] >= floor
  }
}

test "a floor is back once its program gains again" {
  suite = phase(3000, [20ms], Law { serial: 0.2 })
  outcome = run([floored([peaked(1, 1, 0), suite]), build(400_000, 0.01, 2s)])[0]
  expect outcome.mean_cores(3s, 190s) <= 1.5 and fewest_cores(outcome, 210s, 215s) >= 6
}

test "a floor doesn't keep cores for a serial link that counts whole jobs" {
  phases: List<Phase> = [phase(2000, tenths), phase(600, tenths, Law { serial: 1.0 })]
  rival = Guest { program: build(30_000, 0.01, 30s), counts: :as_done(1us) }
  outcome = host.run([Guest { program: floored(phases, each(6, 16)) }, rival])[0]
  expect outcome.cores_at(29s) == 16 and outcome.mean_cores(32s, 60s) <= 2.0
}
