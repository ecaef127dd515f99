// What trials cost and what they find, in whole simulated runs, mostly with the default settings.
import random

import corescale { Settings }
import simulation { Machine }
import workload { Law, Phase, Program }
import ./programs {
  choked, equal_split, no_trials, phase, program, run, serial, turnaround_ms, two_seconds,
}
import ./steady { Length, Mix, Scales, Steady }

// An interrupted job starts over, unless it's a straggler that has run for longer than this.
const loses_much = 10s

fn build() -> Phase { phase(300, two_seconds, Law { serial: 0.01 }) }

// Each program's time with an equal split, to the nearest millisecond.
fn equal_split_ms(programs: [Program]) -> List<Int> {
  run(programs, equal_split).outcomes.map(it => turnaround_ms(it))
}

test "a build alone, whose jobs take seconds and start over" {
  programs = [program([build()])]
  expect equal_split_ms(programs) == [44_709]
  outcome = run(programs).outcomes[0]
  expect outcome.finished <= 56s and outcome.interruptions == 0
}

test "five-second jobs that lose little by an interruption" {
  programs = [program([phase(120, [3100ms, 5s, 6900ms], Law { serial: 0.01 })], redo: 1ms)]
  expect equal_split_ms(programs) == [46_788]
  expect run(programs).finished() <= 66s
}

test "half-second jobs that all end together" {
  programs = [program([phase(1200, [500ms], Law { serial: 0.01 })])]
  expect equal_split_ms(programs) == [43_125]
  expect run(programs).finished() <= 52s
}

test "a build beside a test suite" {
  programs = [program([build()]), program([phase(120, two_seconds, Law { serial: 0.2 })])]
  expect equal_split_ms(programs) == [77_973, 73_200]
  outcomes = run(programs).outcomes
  expect outcomes[0].finished <= 59s and outcomes[1].finished <= 114s
}

test "a program with long jobs begins to scale" {
  programs = [program([phase(9, two_seconds, serial), build()])]
  expect equal_split_ms(programs) == [62_709]
  expect run(programs).finished() <= 100s
}

test "a program with short jobs begins to scale" {
  programs = [program([phase(100, [20ms], serial), phase(2000, [20ms])], redo: 1ms)]
  expect equal_split_ms(programs) == [4500]
  expect run(programs).finished() <= 5s
}

const trial_lengths: List<Length> = [:of_10ms, :of_60ms, :of_500ms, :of_2s, :of_6s]
type TrialLength = Length where trial_lengths.has(it)

const trial_mixes: List<Mix> = [:equal, :uneven, :stragglers]
type TrialMix = Mix where trial_mixes.has(it)

const trial_scales: List<Scales> = [
  :perfectly,
  :well,
  :poorly,
  :not_at_all,
  :to_a_wide_peak,
  :to_a_narrow_peak,
]

type TrialScales = Scales where trial_scales.has(it)

type CoresTo16 = Int where 2 <= it <= 16

// There are at least 15 jobs for each core, and at least six seconds of them.
fn full_phase(length: Length, mix: Mix, scales: Scales, cores: CoresTo16 = 16) -> Phase {
  Steady { length, mix, scales }.phase(max(15, 6000 / length.time.ms()) * cores, cores)
}

fn expect_cheap_trials(programs: [Program], cores: CoresTo16) {
  untried = run(programs, no_trials, cores)
  for pid, outcome in run(programs, Settings {}, cores).outcomes {
    expect outcome.finished <= untried.outcomes[pid].finished * 115 / 100
  }
}

test "trials cost a steady program little, whatever its jobs" (
  length: TrialLength,
  mix: TrialMix,
  scales: TrialScales,
  cores: CoresTo16,
) {
  set_time_limit(120s)
  expect_cheap_trials([program([full_phase(length, mix, scales, cores)])], cores)
}

// The two gain differently from a core. Programs that gain about the same may keep each other's.
test "trials cost neither of two programs much, whatever their jobs" (
  first: (TrialLength, TrialMix),
  second: (TrialLength, TrialMix),
) {
  set_time_limit(120s)
  build = full_phase(first.0, first.1, :well)
  suite = full_phase(second.0, second.1, :poorly)
  expect_cheap_trials([program([build]), program([suite])], 16)
}

test "a program that begins to scale gets cores, whatever its jobs and its neighbor's" (
  late: (TrialLength, TrialMix),
  neighbor: (TrialLength, TrialMix)?,
) {
  set_time_limit(120s)
  scaling = full_phase(late.0, late.1, :well)
  var programs: List<Program> = [
    program([phase(6, [late.0.time], serial), scaling], redo: loses_much),
  ]
  if neighbor is some((length, mix)) {
    programs.push(program([full_phase(length, mix, :poorly)], redo: loses_much))
  }

  // Unnoticed, it would do all of that work on one core.
  expect run(programs).outcomes[0].finished.micros() <= scaling.jobs.sum(job => job.micros()) / 5
}

test "cores that a neighbor's trial hands over are won back without killing a slow job" {
  slow_and_quick = List.filled_by(500, i => if i == 5 { 10s } else { 60ms })
  suite = program([phase(2000, slow_and_quick, Law { serial: 0.3 })])
  expect_cheap_trials([program([phase(40_000, [11ms, 20ms, 29ms], Law { serial: 0.1 })]), suite], 8)
}

// A program that sleeps does its work once before and once after.
table Timing  | arrives: Duration | sleeps: Duration? {
  at_once     | 0s                | none
  late        | 9s                | none
  short_sleep | 37ms              | 300ms
  long_sleep  | 1200ms            | 20s
}

fn Timing.program(self, work: Phase, redo: Duration) -> Program {
  var phases: List<Phase> = [work]
  if @sleeps is some(wait) { phases.push(Phase { ..work, wait }) }
  Program { name: "p", phases, arrives: @arrives, redo }
}

// A program's time awake, with trials and without.
data Times { tried: Duration, untried: Duration }

fn Times.is_close(self) -> Bool { @tried <= @untried * 115 / 100 }

fn times(machine: Machine, programs: [Program]) -> List<Times> {
  tried = simulation.run(machine, programs).outcomes
  off = Machine { ..machine, settings: no_trials }
  untried = simulation.run(off, programs).outcomes
  List.filled_by(programs.size, pid => {
    asleep = programs[pid].phases.sum(it => it.wait.micros()) * 1us
    Times { tried: tried[pid].turnaround() - asleep, untried: untried[pid].turnaround() - asleep }
  })
}

test "trials cost little if a program arrives late, or sleeps" (
  length: TrialLength,
  mix: TrialMix,
  scales: TrialScales,
  timing: Timing,
  cores: CoresTo16,
) {
  set_time_limit(120s)
  expect times(Machine { cores }, [timing.program(full_phase(length, mix, scales, cores), 1h)])[0]
    .is_close()
}

type Timed = (TrialLength, TrialMix, Timing)

// Returns the suite's times.
//
// The build only grows between jobs, and a trial can save it one such step. It then wins the
// suite's cores a job sooner, as README.md says, so that much of the suite's time isn't counted.
fn expect_cheap_for_both(first: Timed, second: Timed) -> Times {
  programs = [
    first.2.program(full_phase(first.0, first.1, :well), 1h),
    second.2.program(full_phase(second.0, second.1, :poorly), 1h),
  ]

  both = times(Machine { cores: 16 }, programs)
  (build, suite) = (both[0], both[1])
  expect build.is_close()
  expect Times { ..suite, tried: suite.tried - first.0.time }.is_close()
  suite
}

test "trials cost neither of two programs much, whenever they come and go" (
  first: Timed,
  second: Timed,
) {
  set_time_limit(120s)
  _ = expect_cheap_for_both(first, second)
}

test "a trial gets a late build its cores one job sooner, and the suite pays about that much" {
  build: Timed = (:of_6s, each(:equal, :stragglers), :late)
  suite = expect_cheap_for_both(build, (:of_60ms, :equal, :at_once))
  expect suite.tried - suite.untried <= 8s
}

table Noise | share: F64 {
  exact     | 0.0
  slight    | 0.01
  rough     | 0.03
  wild      | 0.1
}

// Noise also moves cores by the margin, which can interrupt a long job. That's the margin's cost
// and not a trial's, so here an interruption loses little.
const loses_little = 1ms

test "trials cost little if a program's reports are noisy" (
  length: TrialLength,
  mix: TrialMix,
  scales: TrialScales,
  timing: Timing,
  cores: CoresTo16,
  noise: Noise,
  seed: u64,
) {
  set_time_limit(120s)
  programs = [timing.program(full_phase(length, mix, scales, cores), loses_little)]
  expect times(Machine { cores, noise: noise.share, seed }, programs)[0].is_close()
}

type Neighbors = List<Timed> where it.size <= 3

// How long a program that begins to scale is awake, and how much work it has that scales.
// Unnoticed, it would do all of that on one core.
fn late_scaler(late: Timed, neighbors: Neighbors, machine: Machine) -> (Duration, Duration) {
  (length, mix, timing) = late
  scaling = full_phase(length, mix, :well)
  asleep = timing.sleeps else 0s
  phases = [phase(6, [length.time], serial), Phase { ..scaling, wait: asleep }]
  var programs: List<Program> = [program(phases, arrives: timing.arrives, redo: loses_much)]
  for neighbor in neighbors {
    work = full_phase(neighbor.0, neighbor.1, :poorly)
    programs.push(neighbor.2.program(work, loses_much))
  }

  awake = simulation.run(machine, programs).outcomes[0].turnaround() - asleep
  (awake, scaling.jobs.sum(job => job.micros()) * 1us)
}

// With no core free, its safe point has to fall in its own turn on trial, while a lender can afford
// that. So README.md allows it tens of its neighbors' jobs.
fn expect_noticed(late: Timed, neighbors: Neighbors, machine: Machine) {
  (awake, work) = late_scaler(late, neighbors, machine)
  expect awake <= work / 5 + (neighbors.map(neighbor => neighbor.0.time).max() else 0s) * 99
}

test "a program that begins to scale gets cores, despite noise, a sleep and several neighbors" (
  late: Timed,
  neighbors: Neighbors,
  noise: Noise,
  seed: u64,
) {
  set_time_limit(120s)
  expect_noticed(late, neighbors, Machine { cores: 16, noise: noise.share, seed })
}

test "a look past a plateau, as a serial phase ends, doesn't put off the trial that finds a gain" {
  neighbor: Timed = (:of_10ms, :equal, :at_once)
  expect_noticed((:of_500ms, :stragglers, :late), [neighbor, neighbor], Machine { cores: 16 })
}

test "the slowest that were found to be noticed still take under half the time of one core" {
  stragglers: Timed = (:of_2s, :stragglers, :at_once)
  (awake, work) = if each(true, false) {
    late_scaler(stragglers, [stragglers, stragglers], Machine { cores: 16 })
  } else {
    neighbors: Neighbors = [(:of_6s, :equal, :short_sleep), (:of_6s, :stragglers, :at_once)]
    late_scaler((:of_500ms, :stragglers, :long_sleep), neighbors, Machine { cores: 16 })
  }

  expect awake <= work / 2
}

fn one_of<T: Copy>(choices: [T], edit rng: random.Rng) -> T { choices[rng.below(choices.size)] }

fn timed(edit rng: random.Rng) -> Timed {
  (one_of(trial_lengths, edit rng), one_of(trial_mixes, edit rng), one_of(Timing.all, edit rng))
}

test "among two or three neighbors, a program that begins to scale is noticed soon on average" {
  set_time_limit(120s)
  var rng = random.new(1), total = 0.0
  for _ in 0..40 {
    neighbors = List.filled_by(rng.between(2, 3), _ => timed(edit rng))
    machine = Machine { cores: 16, noise: one_of(Noise.all, edit rng).share }
    (awake, work) = late_scaler(timed(edit rng), neighbors, machine)
    total += awake.float_seconds() / work.float_seconds()
  }

  expect total / 40.0 <= 1.0 / 5.0
}

// Programs that compete can keep each other's cores after a trial, so one of them can gain or lose
// a lot. What trials waste shows in the mean, which is held to the budget's 5%.
test "trials cost crowds of three to five programs little on average" {
  set_time_limit(120s)
  var rng = random.new(1), all = List<Times>()
  for _ in 0..40 {
    cores = rng.between(6, 16)
    programs = List.filled_by(rng.between(3, 5), _ => {
      (length, mix, timing) = timed(edit rng)
      timing.program(full_phase(length, mix, one_of(trial_scales, edit rng), cores), 1h)
    })

    noise = one_of(Noise.all, edit rng).share
    all.append(times(Machine { cores, noise, seed: 1 }, programs))
  }

  var total = 0.0
  for it in all {
    total += it.tried.float_seconds() / it.untried.float_seconds()
  }

  expect total / F64(all.size) <= 1.05
}

// Its first 6 s of work get slower with more cores, and the other 120 s scale perfectly.
fn late_to_scale() -> Program {
  program([phase(300, [20ms], choked), phase(6000, [20ms])], redo: loses_little)
}

test "a program that begins to scale is noticed with a window of 100 ms" {
  expect run([late_to_scale()], Settings { window: 100ms }).finished() <= 20s
}

// How long a program with 100 s of work that scales perfectly takes, if it joins two that don't.
fn newcomer_time(settings: Settings, arrives: Duration) -> Duration {
  programs = [
    program([phase(10_000, [20ms], Law { serial: 0.1 })]),
    program([phase(2500, [20ms], choked)]),
    program([phase(5000, [20ms])], arrives: arrives),
  ]

  run(programs, settings).outcomes[2].turnaround()
}

test "a grace period that's too long to kill any job doesn't keep a newcomer from its cores" {
  expect newcomer_time(Settings { grace: 1h }, 5s) <= 9s
}

table Grace | time: Duration {
  zero      | 0s
  usual     | 50ms
  long      | 10s
  endless   | 1000h
}

type SettingMs = Int where 0 <= it <= 300

data Drawn { window: SettingMs, grace: Grace, trial_timeout: SettingMs }

fn Drawn.settings(self) -> Settings {
  Settings { window: (@window + 1) * 1ms, grace: @grace.time, trial_timeout: @trial_timeout * 1ms }
}

// These programs reach safe points all the time, so the grace period shouldn't matter to them. Each
// is allowed its time on all the cores that it could have, and then 2 s and 40 windows to get them.
test "a program that begins to scale gets its cores, whatever the settings" (drawn: Drawn) {
  settings = drawn.settings()
  expect run([late_to_scale()], settings).finished() <= 6s + 120s / 16 + 2s + settings.window * 40
}

test "a newcomer gets its cores, whatever the settings" (drawn: Drawn, arrives: SettingMs) {
  settings = drawn.settings()
  expect newcomer_time(settings, arrives * 30ms) <= 100s / 14 + 2s + settings.window * 40
}
