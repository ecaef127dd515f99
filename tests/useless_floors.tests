// Programs with a floor that are measured, rightly or not, to gain nothing from some of its cores.
import corescale { Floor, Settings }
import simulation { Machine, Outcome }
import workload { Law, Phase, Program }
import ./host { Guest, guest }
import ./programs { around, choked, fewest_cores, no_trials, phase, program, run, serial, tenths }
import ./stepped_host { Conduct, SteppedHost, scaling, silent }

test "a floor doesn't leave a program on a few cores once its jobs get longer" {
  phases = [phase(49, around(4ms)), phase(3000, around(500ms))]
  expect host.run_alone(guest(phases, floor: 6)).finished <= 150s
}

test "nor does it with trials off" {
  phases = [phase(17, tenths), phase(2000, around(2s))]
  expect host.run_alone(guest(phases, floor: 6), no_trials).finished <= 420s
}

// Its old baseline makes every core look harmful, and its floor has to give way to measure that
// again. The jobs get longer while it's still growing, or once it has all of the cores.
test "a floor doesn't keep a program on those few cores after its jobs get far longer" {
  (floor, early_jobs, times) = (each(2, 6, 12, 100), each(17, 34, 51, 70, 1500), each(8, 20))
  law = Law { serial: each(0.0, 0.05) }
  later = phase(3000, tenths.map(it => it * times), law)
  phases = [phase(early_jobs, tenths, law), later]

  // It may have to wait for a trial, and those are four batches apart.
  expect host.run_alone(guest(phases, floor: floor)).finished
    <= host.run_alone(guest(phases)).finished + 100ms * times * 50
}

type FloorAboveOne = Int where 2 <= it <= 20
type FirstJobs = Int where 1 <= it <= 200
type JobMs = Int where 2 <= it <= 400

// The first phase has this many jobs of about this length, and the second has 3,000.
fn changing(first: (Int, Duration), later: Duration) -> List<Phase> {
  [first, (3000, later)].map(((jobs, time)) => phase(jobs, around(time)))
}

// Noticing a change in whole jobs can take 200 of them, as README.md says. A trial may find it at
// once in one run and not in the other.
fn expect_free_cores(phases: List<Phase>, floor: Floor, has_trials: Bool) {
  settings = if has_trials { Settings {} } else { no_trials }
  outcome = host.run_alone(guest(phases, floor: floor), settings)
  most = host.run_alone(guest(phases), settings).finished + phases[1].jobs[1] * 100 + 1s
  if has_trials {
    expect outcome.finished <= most + phases[1].jobs[1] * 100

    // It ends on the whole machine, or on a trial of a quarter fewer.
    expect outcome.cores_at(outcome.finished - phases[1].jobs[1] * 10) >= 12
  } else {
    expect outcome.finished <= most or is_left_by_margin(outcome)
  }
}

test "however a lone program's jobs change, its floor doesn't keep it from free cores" (
  floor: FloorAboveOne,
  first: (FirstJobs, JobMs),
  later: JobMs,
  has_trials: Bool,
) {
  set_time_limit(120s)
  expect_free_cores(changing((first.0, first.1 * 1ms), later * 1ms), floor, has_trials)
}

test "the slowest that was found to get its free cores still does" {
  expect_free_cores(changing((57, 19ms), 80ms), 10, has_trials: true)
}

test "batches on either side of the speed on one core still make a floor give way" {
  expect host.run_alone(guest(changing((11, 11ms), 59ms), floor: 2)).finished <= 20s
}

// Whether its table showed no gain from more cores, and no more harm than the margin from those
// that it had. With trials off, nothing moves a program from there, whether or not it has a floor.
fn is_left_by_margin(outcome: Outcome) -> Bool {
  cores = outcome.cores_at(outcome.finished * 3 / 4)
  here = outcome.speedups.first_where(it => it.cores == cores) else return false
  outcome.speedups.all(it => it.speedup - here.speedup <= 51 * max(cores - it.cores, 0))
    and outcome.speedups.any(it => it.cores != cores and it.speedup >= here.speedup - cores)
}

test "with trials off, the margin alone can leave a program on a few cores, as README.md says" {
  (floor, first, later) = each((6, (48, 82ms), 530ms), (1, (18, 100ms), 205ms))
  expect is_left_by_margin(host.run_alone(guest(changing(first, later), floor: floor), no_trials))
}

fn rival(jobs: Size, serial_share: F64, arrives: Duration) -> Program {
  program([phase(jobs, [20ms], Law { serial: serial_share })], arrives: arrives)
}

test "a floor doesn't keep cores from a build for a serial link" {
  linker = program([phase(2000, [20ms]), phase(1500, [20ms], serial)], floor: 6)
  expect run([linker, rival(30_000, 0.01, 2s)]).outcomes[1].turnaround() <= 49s
}

test "a floor doesn't keep the cores that trials bring to a program that they only slow" {
  expect run([program([phase(3000, [20ms], choked)], floor: 6)]).outcomes[0].finished <= 69s
}

test "a floor on a dip doesn't win cores from a build that gains more" {
  speedups = List.filled_by(15, i => 0.5 + F64(i) * 0.5)
  dip = program([Phase { jobs: List.filled(12_000, 20ms), scaling: :listed(speedups) }], floor: 2)
  expect run([dip, rival(12_000, 0.02, 5s)]).outcomes[1].turnaround() <= 24s
}

test "a suite that gains a little keeps its floor through noise" {
  suite = program([phase(3000, [20ms], Law { serial: 0.2 })], floor: 6)
  machine = Machine { cores: 16, noise: 0.1, seed: u64(each(0..20)) }
  outcomes = simulation.run(machine, [suite, rival(12_000, 0.01, 2s)]).outcomes
  expect fewest_cores(outcomes[0], 2s, 18s) >= 6
}

test "so does one that counts whole jobs" {
  suite = guest([phase(1500, tenths, Law { serial: 0.2 })], floor: 6)
  build = Guest { program: rival(30_000, 0.01, 20s), counts: :as_done(1us) }
  expect fewest_cores(host.run([suite, build])[0], 20s, 40s) >= 6
}

type Doublings = Int where 0 <= it <= 3
type Percent = Int where 1 <= it <= 60
type Harm = Int where 0 <= it <= 10

// Each core up to the peak adds `gain` percent of one core's speed, and each after it takes away
// `harm` percent of what's left.
fn peaked(peak: Int, gain: Percent, harm: Harm) -> Phase {
  speedups = List.filled_by(15, i => {
    best = 1.0 + F64(gain * (min(i + 2, peak) - 1)) / 100.0
    best * (1.0 - F64(harm) / 100.0).powi(max(i + 2 - peak, 0))
  })

  Phase { jobs: List.filled(10_000, 20ms), scaling: :listed(speedups) }
}

// The peak is a count that the program is measured on as it grows. Trials add a little to its mean.
test "beside a build, a floor keeps the cores that its program gains from, and no others" (
  floor: FloorAboveOne,
  doublings: Doublings,
  gain: Percent,
  harm: Harm,
) {
  set_time_limit(120s)
  peak = 1 << doublings
  outcome =
    run([program([peaked(peak, gain, harm)], floor: floor), rival(20_000, 0.0, 2s)]).outcomes[0]
  expect fewest_cores(outcome, 2s, 20s) >= min(floor, peak)
  expect outcome.mean_cores(3s, 20s) <= F64(min(floor, peak)) + 0.5
}

test "a floor keeps nothing for a later phase that's serial, or that more cores slow" (
  floor: FloorAboveOne,
  harm: Harm,
  is_build_first: Bool,
) {
  set_time_limit(120s)
  compile = phase(1000, [20ms])
  linker = program([compile, peaked(1, 1, harm)], floor: floor)
  outcome = run([linker, rival(40_000, 0.01, if is_build_first { 0s } else { 3s })]).outcomes[0]
  expect outcome.mean_cores(5s, 30s) <= 1.5
}

type SmallFloor = Int where 2 <= it <= 15
type Window = Int where 100 <= it <= 400

// Program 1 arrives at 1 s and scales perfectly. Just one of program 0's reports is wrong.
test "no one measurement costs a program its floor, however little it gains" (
  floor: SmallFloor,
  gain: Percent,
  wrong: Window,
  percent: u8,
) {
  var machine = SteppedHost.new()
  machine.allocator.admit(0, 16, 0s, floor: floor)
  for window in 0..500 {
    if window == 100 { machine.allocator.admit(1, 16, machine.now) }
    scale = if window == wrong { Int(percent) } else { 100 }
    first = Conduct { fixed: (100 - gain) * scale, per_worker: gain * scale, safe_points: 16 }
    second = if window >= 100 { Conduct { ..scaling, safe_points: 16 } } else { silent }
    machine.step([first, second])
    expect window < 100 or machine.workers(0) >= floor
  }
}

test "a floor is back once its program gains again" {
  suite = phase(3000, [20ms], Law { serial: 0.2 })
  outcome = run([program([peaked(1, 1, 0), suite], floor: 6), rival(400_000, 0.01, 2s)]).outcomes[0]
  expect outcome.mean_cores(3s, 190s) <= 1.5 and fewest_cores(outcome, 210s, 215s) >= 6
}

test "a floor doesn't keep cores for a serial link that counts whole jobs" {
  phases: List<Phase> = [phase(2000, tenths), phase(600, tenths, serial)]
  build = Guest { program: rival(30_000, 0.01, 30s), counts: :as_done(1us) }
  outcome = host.run([guest(phases, floor: each(6, 16)), build])[0]
  expect outcome.cores_at(29s) == 16 and outcome.mean_cores(32s, 60s) <= 2.0
}
