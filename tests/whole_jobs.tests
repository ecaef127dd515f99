// Programs that only know how many of their jobs have ended, and programs that stall. The
// simulation can't show either, since it counts work as it's done.
import corescale { Profile, Settings }
import simulation { Outcome }
import workload { Law, Phase }
import ./host { guest }
import ./programs { around, choked, equal_split, no_trials, phase, promise, serial, tenths }
import ./steady {
  CountedLength, CountedScales, Mix, PlainMix, Scales, Steady, counted_lengths, counted_scales,
}
import ./stepped_host { hung, silent, with_pair }

type Reports = host.Reports where it is :with_zeros | :without_zeros

fn time_alone(
  take phases: List<Phase>,
  reports: Reports,
  settings: Settings = Settings {},
) -> Duration {
  host.run_alone(guest(phases, reports: reports), settings).finished
}

test "a test runner that only counts whole jobs gets the machine, with or without its zeros" {
  phases: List<Phase> = [phase(1500, tenths)]
  expect time_alone(phases, :with_zeros, equal_split) == 9450ms
  expect time_alone(phases, each(:with_zeros, :without_zeros)) <= 19s
}

test "a test runner that gets slower with more cores is found out" {
  expect time_alone([phase(300, tenths, choked)], each(:with_zeros, :without_zeros)) <= 37s
}

test "a program that hangs loses its cores to one that gains, with or without its zeros" {
  var pair = with_pair()
  cores = pair.run_with_hangs(20s, each(hung, silent), now => now >= 5s)
  expect cores[499][0] > 8 and cores[549][1] >= 14
  expect cores[549..].all(it => it[0] == 1)
}

// How long the phase takes on its best count, with no worker ever idle.
fn Steady.best_time(self, count: Size) -> Duration {
  work = @phase(count)
  micros = F64(work.jobs.sum(job => job.micros())) / @scales.best_speedup()
  micros.to_int_clamped() * 1us
}

// It takes about 30 jobs' length to be measured on 1, 2, 4 and 8 cores, or 40 windows.
fn Steady.time_to_grow(self) -> Duration { @length.time * 30 + 400ms }

fn expect_near_best(steady: Steady) {
  phases: List<Phase> = [steady.phase(900)]
  time = time_alone(phases, :with_zeros)
  expect time <= steady.best_time(900) * 115 / 100 + steady.time_to_grow()
  expect time <= time_alone(phases, :with_zeros, no_trials) * 115 / 100
  expect time == time_alone(phases, :without_zeros)
}

test "whatever its jobs, a program does about as well as on its best count, zeros or not" (
  length: CountedLength,
  mix: PlainMix,
  scales: CountedScales,
  seed: u8,
) {
  set_time_limit(120s)
  expect_near_best(Steady { length, mix, scales, seed })
}

test "a run of short jobs in one trial's batch doesn't make a false peak" {
  expect_near_best(Steady { length: :of_100ms, mix: :varied, scales: :poorly, seed: each(41, 185) })
}

type PhaseJobs = Int where 16 <= it <= 80

test "barriers don't keep a program that counts whole jobs from its cores" (
  length: CountedLength,
  mix: PlainMix,
  jobs: PhaseJobs,
) {
  set_time_limit(120s)
  steady = Steady { length, mix, scales: :perfectly }
  phases = List.filled(1500 / jobs, steady.phase(jobs))
  evenly = time_alone(phases, :with_zeros, equal_split)
  expect time_alone(phases, :with_zeros) <= evenly * 115 / 100 + steady.time_to_grow()
}

// Unnoticed, it would take 1,500 jobs' length on one core.
test "a program that counts whole jobs is noticed when it begins to scale" (
  length: CountedLength,
  mix: PlainMix,
  seed: u8,
) {
  set_time_limit(120s)
  early = Steady { length, mix, scales: :backwards, seed }
  late = Steady { ..early, scales: :perfectly }
  expect time_alone([early.phase(100), late.phase(1500)], :with_zeros)
    <= early.best_time(100) + late.best_time(1500) + length.time * 200 + 2s
}

// The first would have 15 cores if it took no time to measure, and the second has the last core.
test "two programs that count whole jobs each get what they gain from" (
  first: (CountedLength, PlainMix),
  second: (CountedLength, PlainMix),
  gains_nothing: Bool,
) {
  set_time_limit(120s)
  build = Steady { length: first.0, mix: first.1, scales: :perfectly, seed: 1 }
  scales: Scales = if gains_nothing { :backwards } else { :poorly }
  suite = Steady { length: second.0, mix: second.1, scales, seed: 2 }
  jobs = (200 * max(first.0.time, second.0.time).ms() + 4000) * 15 / first.0.time.ms()
  if jobs > 30_000 { return }
  work = build.best_time(jobs) * 16 / 15
  guests = [guest([build.phase(jobs)]), guest([suite.phase(work.ms() / second.0.time.ms())])]
  expect host.run(guests)[0].finished <= work * 115 / 100 + build.time_to_grow()
}

type Ticks = Int where 1 <= it <= 300

test "a program loses its cores within half a second whenever it hangs, and has them back after" (
  has_zeros: Bool,
  runs: Ticks,
  hangs: Ticks,
) {
  // It runs for a while, hangs for a while, and does both again.
  (working, period) = (runs + 100, runs + 100 + hangs + 50)
  hang = if has_zeros { hung } else { silent }
  var pair = with_pair()
  cores = pair.run_with_hangs(period * 2 * 10ms, hang, now => now.ms() / 10 % period >= working)
  for start in [0, period] {
    expect cores[start + working - 50..start + working].any(it => it[0] >= 14)
    expect cores[start + working + 49..start + period].all(it => it[0] == 1)
  }
}

test "a batch that began with a phase's last job isn't carried on with the next phase's workers" {
  expect time_alone(List.filled(45, phase(33, [4ms])), :with_zeros) <= 1s
}

test "a trial that began with a phase's last job doesn't hold the next phase to two cores" {
  phases = List.filled(78, phase(19, tenths))
  expect time_alone(phases, :with_zeros) <= time_alone(phases, :with_zeros, no_trials) * 115 / 100
}

// A host can't tell this from a hang. The suite would take 45 s on the one core that it had.
test "a program that counts whole jobs loses its cores while they're all far longer than before" {
  build: List<Phase> = [phase(800, tenths), phase(16, [30s]), phase(1500, tenths)]
  suite: List<Phase> = [phase(2250, [20ms], Law { serial: 0.2 })]
  reports: Reports = each(:with_zeros, :without_zeros)
  expect host.run([build, suite].map(it => guest(it, reports: reports)))[1].finished <= 20s
}

test "a program that was wrongly taken to have stalled has its cores back when a job ends" {
  phases: List<Phase> = [phase(800, tenths), phase(16, [5s]), phase(1500, tenths)]
  neighbor: List<Phase> = [phase(2500, [20ms], serial)]

  // The two large phases take 19 s. The first long job runs alone, and so does the second, which
  // starts before the first is reported. The other 14 run together.
  reports: Reports = each(:with_zeros, :without_zeros)
  expect host.run([phases, neighbor].map(it => guest(it, reports: reports)))[0].finished
    <= 19s + 5s * 3
}

// Its first batch is a third as fast as the rest, so it seems to gain more than its neighbor does.
test "a baseline that's in doubt is put right for a program that counts whole jobs too" {
  law = Law { serial: 0.02 }
  slow_starter: List<Phase> = [phase(17, [300ms], law), phase(60_000, tenths, law)]
  neighbor: List<Phase> = [phase(30_000, tenths)]

  // The neighbor takes 200 s on 15 cores. Otherwise it has one until the other ends, after 500 s.
  expect host.run([guest(slow_starter), guest(neighbor)])[1].finished <= 200s + 100ms * 2000
}

test "a program that hangs from the start loses the cores that its profile won" {
  var first = with_pair()
  _ = first.run_with_hangs(5s, hung, _ => false)
  var second = with_pair(first.allocator.profile(0))
  expect second.allocator.safe_point(0, 0s) == 15
  cores = second.run_with_hangs(2s, each(hung, silent), _ => true)
  expect cores[59][1] >= 14 and cores[59..].all(it => it[0] == 1)
  expect second.allocator.profile(0) == first.allocator.profile(0)
}

fn count_alone(take phases: List<Phase>, profile: Profile? = none) -> Outcome {
  host.run_alone(guest(phases, profile: profile))
}

test "a test runner's second run starts on every core, even with jobs twice or half as long" {
  first = count_alone([phase(160, around(1s))])
  expect first.finished == 39_500ms
  (percent, most) = each((100, 13s), (200, 26s), (50, 6500ms))
  second = count_alone([phase(160, around(percent * 10ms))], first.profile)
  expect second.interruptions == 0 and second.finished <= most
}

test "a test runner with jobs twice as long and no profile takes as long as it did" {
  phases: List<Phase> = [phase(160, around(2s))]
  expect time_alone(phases, :with_zeros) == 79s
  expect time_alone(phases, :with_zeros, equal_split) == 22s
}

test "jobs twice or half as long lose no core to a neighbor, and don't spoil the profile" (
  length: CountedLength,
  mix: PlainMix,
  seed: u8,
  is_longer: Bool,
) {
  set_time_limit(120s)
  steady = Steady { length, mix, scales: :perfectly, seed }

  // A profile of varied jobs can be noisy enough to lose cores whatever their length.
  given = count_alone([Steady { ..steady, mix: :equal }.phase(1500)]).profile
  jobs = steady.phase(300).jobs.map(it => if is_longer { it * 2 } else { it / 2 })
  suite = phase(jobs.sum(it => it.micros()) / 100_000, [20ms], Law { serial: 0.4 })
  neighbor = guest([suite], profile: count_alone([suite]).profile)
  ran = host.run([guest([Phase { jobs }], profile: given), neighbor])[0]
  expect ran.interruptions == 0
  expect ran.finished <= jobs.sum(it => it.micros()) * 1us / 15 * 105 / 100 + length.time * 3

  // A batch of varied jobs is now and then over a quarter out, and is then taken at its word.
  expect mix is :varied or (promise(ran.profile) - promise(given)).abs() <= 100
}

// Each run's jobs are this many percent as long as the last one's.
fn expect_no_drift(steady: Steady, percent: Int) {
  var work = steady.phase(200), profile = count_alone([steady.phase(1500)]).profile
  early = promise(profile)
  for _ in 0..12 {
    work.jobs = work.jobs.map(it => it * percent / 100)
    profile = count_alone([work], profile).profile
  }

  expect early * 3 / 4 <= promise(profile) <= early * 4 / 3
}

test "a profile doesn't drift from run to run, even if the jobs keep getting longer or shorter" {
  set_time_limit(120s)
  mix = each(Mix.equal, Mix.in_turn)
  steady = Steady { length: each(counted_lengths), mix, scales: each(counted_scales) }
  expect_no_drift(steady, each(92, 100, 110))
}

// Two noisy batches can still leave a profile over a quarter out, as README.md says. These are the
// jobs whose noise once added up.
test "the noise of varied jobs doesn't add up from run to run" {
  steady = each(
    Steady { length: :of_4ms, mix: :varied, scales: :to_a_wide_peak, seed: 84 },
    Steady { length: :of_4ms, mix: :varied, scales: :backwards, seed: 12 },
    Steady { length: :of_100ms, mix: :varied, scales: :to_a_wide_peak, seed: 3 },
    Steady { length: :of_100ms, mix: :varied, scales: :poorly, seed: 61 },
    Steady { length: :of_100ms, mix: :varied, scales: :backwards, seed: 42 },
  )

  expect_no_drift(steady, 100)
}

test "first jobs that take as long as last time aren't taken for a stall, however long that is" {
  law = Law { serial: each(0.0, 0.3) }
  long_jobs = each(16, 17)
  lengths = List.filled_by(400, i => if i < long_jobs { 10s } else { 500ms })
  phases: List<Phase> = [phase(400, lengths, law)]
  var profile = count_alone(phases).profile
  for _ in 0..3 {
    ran = count_alone(phases, profile)
    expect ran.interruptions == 0
    profile = ran.profile
  }
}

test "a test runner that hangs from the start loses its cores after four of its longest jobs" {
  profile = count_alone([phase(160, around(1s))]).profile
  var pair = with_pair(profile)
  expect pair.allocator.safe_point(0, 0s) == 15
  cores = pair.run_with_hangs(7s, each(hung, silent), _ => true)
  expect cores[..300].all(it => it[0] >= 14) and cores[650][0] == 1 and cores[699][1] >= 14
  expect pair.allocator.profile(0) == profile
}

// Returns what the last profile promises.
fn expect_put_right(length: CountedLength, mix: PlainMix, seed: u8) -> Int {
  scaling = Steady { length, mix, scales: :perfectly, seed }.phase(3000)
  backwards = Steady { length, mix, scales: :backwards, seed }.phase(900)
  overrated = count_alone([backwards], count_alone([scaling]).profile).profile

  // With varied jobs, the baseline and the point above it can each be a quarter out.
  expect promise(overrated) <= if mix is :varied { 1778 } else { 1333 }
  promised = promise(count_alone([scaling], overrated).profile)
  expect promised >= if mix is :varied { 9000 } else { 12_000 }
  promised
}

test "a test runner's wrong profile is put right, either way" (
  length: CountedLength,
  mix: PlainMix,
  seed: u8,
) {
  set_time_limit(120s)
  _ = expect_put_right(length, mix, seed)
}

// Noise has its profile start it on two cores, where it's then twice as fast.
test "a test runner that has begun to scale isn't left with the baseline of shorter jobs" {
  expect expect_put_right(:of_4ms, :varied, 204) >= 12_000
}

test "a test runner's wrong profile costs about as much as the same change within a run" {
  (earlier, later) = each((Law {}, choked), (choked, Law {}))
  phases = [phase(600, around(1s), earlier), phase(each(160, 600), around(1s), later)]
  first = count_alone([phases[0]])
  within_a_run = count_alone(phases).finished - first.finished
  expect count_alone([phases[1]], first.profile).finished <= within_a_run * 115 / 100
}

test "a link of short jobs doesn't spoil the profile of a build that counts whole jobs" {
  phases: List<Phase> = [phase(160, around(1s)), phase(each(1, 3, 40, 3000), [20ms], serial)]
  var profile = count_alone(phases).profile
  for _ in 0..3 {
    ran = count_alone(phases, profile)
    expect 12_000 <= promise(ran.profile) <= 21_000
    expect count_alone([phases[0]], ran.profile).finished <= 13s
    profile = ran.profile
  }
}

test "a test runner's stall isn't remembered" {
  work = phase(800, tenths)
  given: Profile? = each(none, count_alone([work]).profile)
  neighbor: List<Phase> = [phase(10_000, [20ms], serial)]
  stalled = host.run([guest([work, phase(16, [30s]), work], profile: given), guest(neighbor)])[0]
  expect stalled.interruptions > 0
  expect count_alone([work], stalled.profile).finished
    <= count_alone([work], count_alone([work]).profile).finished
  var pair = with_pair(stalled.profile)
  expect pair.allocator.safe_point(0, 0s) == 15
  expect pair.run_with_hangs(1s, hung, _ => true)[99][0] == 1
}

// Its old baseline makes every core look harmful, and its floor has to give way to measure that
// again. The jobs get longer while it's still growing, or once it has all of the cores.
test "a floor doesn't keep a program on those few cores after its jobs get far longer" {
  (floor, early_jobs, times) = (each(2, 6, 12, 100), each(17, 34, 51, 70, 1500), each(8, 20))
  law = Law { serial: each(0.0, 0.05) }
  later = phase(3000, tenths.map(it => it * times), law)
  phases = [phase(early_jobs, tenths, law), later]

  // It may have to wait for a trial, and those are four batches apart.
  expect host.run_alone(guest(phases, floor: floor)).finished
    <= host.run_alone(guest(phases)).finished + 100ms * times * 50
}

test "a program that hangs loses its floor's cores to one that gains, and keeps the rest" {
  (limit, kept) = each((16, 1), (12, 4), (10, 6), (1, 15))
  var pair = with_pair(floor: 6, limit: limit)
  cores = pair.run_with_hangs(5s, each(hung, silent), now => now >= 2s)
  expect cores[250..].all(it => it == [kept, min(limit, 15)])
  expect cores[100..].all(it => it[0] >= kept)
}

test "a floor holds through a pause that's too short to be a stall" {
  var pair = with_pair(floor: 6)
  cores = pair.run_with_hangs(5s, each(hung, silent), now => 2s <= now < 2200ms)
  expect cores[100..].all(it => it[0] >= 6)
}

test "a floor's jobs aren't interrupted for a stall if nobody would gain" {
  neighbor = phase(10_000, [20ms], serial)
  phases = [phase(800, tenths), phase(15, [30s])]
  expect host.run([guest(phases), guest([neighbor])])[0].interruptions >= 14
  expect host.run([guest(phases, floor: 16), guest([neighbor])])[0].interruptions == 0
}
