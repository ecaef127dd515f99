// Programs that only know how many of their jobs have ended. The simulation can't show that, since
// it counts work as it's done.
import corescale { Settings }
import workload { Phase }
import ./host { Reports, guest }
import ./programs { choked, equal_split, no_trials, phase, tenths }
import ./steady { CountedLength, CountedScales, PlainMix, Scales, Steady }

fn counted_time(
  take phases: List<Phase>,
  settings: Settings = Settings {},
  reports: Reports = :with_zeros,
) -> Duration {
  host.run_alone(guest(phases, reports: reports), settings).finished
}

test "a test runner that only counts whole jobs gets the machine, with or without its zeros" {
  phases: List<Phase> = [phase(1500, tenths)]
  expect counted_time(phases, equal_split) == 9450ms
  expect counted_time(phases, reports: each(:with_zeros, :without_zeros)) <= 19s
}

test "a test runner that gets slower with more cores is found out" {
  expect counted_time([phase(300, tenths, choked)], reports: each(:with_zeros, :without_zeros))
    <= 37s
}

// How long the phase takes on its best count, with no worker ever idle.
fn Steady.best_time(self, count: Size) -> Duration {
  work = @phase(count)
  micros = F64(work.jobs.sum(job => job.micros())) / @scales.best_speedup()
  micros.to_int_clamped() * 1us
}

// It takes about 30 jobs' length to be measured on 1, 2, 4 and 8 cores, or 40 windows.
fn Steady.time_to_grow(self) -> Duration { @length.time * 30 + 400ms }

fn expect_near_best(steady: Steady) {
  phases: List<Phase> = [steady.phase(900)]
  time = counted_time(phases)
  expect time <= steady.best_time(900) * 115 / 100 + steady.time_to_grow()
  expect time <= counted_time(phases, no_trials) * 115 / 100
  expect time == counted_time(phases, reports: :without_zeros)
}

test "whatever its jobs, a program does about as well as on its best count, zeros or not" (
  length: CountedLength,
  mix: PlainMix,
  scales: CountedScales,
  seed: u8,
) {
  set_time_limit(120s)
  expect_near_best(Steady { length, mix, scales, seed })
}

test "a run of short jobs in one trial's batch doesn't make a false peak" {
  expect_near_best(Steady { length: :of_100ms, mix: :varied, scales: :poorly, seed: each(41, 185) })
}

type PhaseJobs = Int where 16 <= it <= 80

test "barriers don't keep a program that counts whole jobs from its cores" (
  length: CountedLength,
  mix: PlainMix,
  jobs: PhaseJobs,
) {
  set_time_limit(120s)
  steady = Steady { length, mix, scales: :perfectly }
  phases = List.filled(1500 / jobs, steady.phase(jobs))
  evenly = counted_time(phases, equal_split)
  expect counted_time(phases) <= evenly * 115 / 100 + steady.time_to_grow()
}

// Unnoticed, it would take 1,500 jobs' length on one core.
test "a program that counts whole jobs is noticed when it begins to scale" (
  length: CountedLength,
  mix: PlainMix,
  seed: u8,
) {
  set_time_limit(120s)
  early = Steady { length, mix, scales: :backwards, seed }
  late = Steady { ..early, scales: :perfectly }
  expect counted_time([early.phase(100), late.phase(1500)])
    <= early.best_time(100) + late.best_time(1500) + length.time * 200 + 2s
}

// The first would have 15 cores if it took no time to measure, and the second has the last core.
test "two programs that count whole jobs each get what they gain from" (
  first: (CountedLength, PlainMix),
  second: (CountedLength, PlainMix),
  gains_nothing: Bool,
) {
  set_time_limit(120s)
  build = Steady { length: first.0, mix: first.1, scales: :perfectly, seed: 1 }
  scales: Scales = if gains_nothing { :backwards } else { :poorly }
  suite = Steady { length: second.0, mix: second.1, scales, seed: 2 }
  jobs = (200 * max(first.0.time, second.0.time).ms() + 4000) * 15 / first.0.time.ms()
  if jobs > 30_000 { return }
  work = build.best_time(jobs) * 16 / 15
  guests = [guest([build.phase(jobs)]), guest([suite.phase(work.ms() / second.0.time.ms())])]
  expect host.run(guests)[0].finished <= work * 115 / 100 + build.time_to_grow()
}

test "a batch that began with a phase's last job isn't carried on with the next phase's workers" {
  expect counted_time(List.filled(45, phase(33, [4ms]))) <= 1s
}

test "a trial that began with a phase's last job doesn't hold the next phase to two cores" {
  phases = List.filled(78, phase(19, tenths))
  expect counted_time(phases) <= counted_time(phases, no_trials) * 115 / 100
}
