// Programs that count whole jobs, and are run again with the profile of an earlier run.
import corescale { Profile }
import simulation { Outcome }
import workload { Law, Phase }
import ./host { guest }
import ./programs { around, choked, equal_split, phase, promise, serial, tenths }
import ./steady { CountedLength, Mix, PlainMix, Steady, counted_lengths, counted_scales }
import ./stepped_host { hung, silent, with_pair }

fn count_alone(take phases: List<Phase>, profile: Profile? = none) -> Outcome {
  host.run_alone(guest(phases, profile: profile))
}

test "a test runner's second run starts on every core, even with jobs twice or half as long" {
  first = count_alone([phase(160, around(1s))])
  expect first.finished == 39_500ms
  (percent, most) = each((100, 13s), (200, 26s), (50, 6500ms))
  second = count_alone([phase(160, around(percent * 10ms))], first.profile)
  expect second.interruptions == 0 and second.finished <= most
}

test "a test runner with jobs twice as long and no profile takes as long as it did" {
  phases: List<Phase> = [phase(160, around(2s))]
  expect count_alone(phases).finished == 79s
  expect host.run_alone(guest(phases), equal_split).finished == 22s
}

test "jobs twice or half as long lose no core to a neighbor, and don't spoil the profile" (
  length: CountedLength,
  mix: PlainMix,
  seed: u8,
  is_longer: Bool,
) {
  set_time_limit(120s)
  steady = Steady { length, mix, scales: :perfectly, seed }

  // A profile of varied jobs can be noisy enough to lose cores whatever their length.
  given = count_alone([Steady { ..steady, mix: :equal }.phase(1500)]).profile
  jobs = steady.phase(300).jobs.map(it => if is_longer { it * 2 } else { it / 2 })
  suite = phase(jobs.sum(it => it.micros()) / 100_000, [20ms], Law { serial: 0.4 })
  neighbor = guest([suite], profile: count_alone([suite]).profile)
  ran = host.run([guest([Phase { jobs }], profile: given), neighbor])[0]
  expect ran.interruptions == 0
  expect ran.finished <= jobs.sum(it => it.micros()) * 1us / 15 * 105 / 100 + length.time * 3

  // A batch of varied jobs is now and then over a quarter out, and is then taken at its word.
  expect mix is :varied or (promise(ran.profile) - promise(given)).abs() <= 100
}

// Each run's jobs are this many percent as long as the last one's.
fn expect_no_drift(steady: Steady, percent: Int) {
  var work = steady.phase(200), profile = count_alone([steady.phase(1500)]).profile
  early = promise(profile)
  for _ in 0..12 {
    work.jobs = work.jobs.map(it => it * percent / 100)
    profile = count_alone([work], profile).profile
  }

  expect early * 3 / 4 <= promise(profile) <= early * 4 / 3
}

test "a profile doesn't drift from run to run, even if the jobs keep getting longer or shorter" {
  set_time_limit(120s)
  mix = each(Mix.equal, Mix.in_turn)
  steady = Steady { length: each(counted_lengths), mix, scales: each(counted_scales) }
  expect_no_drift(steady, each(92, 100, 110))
}

// Two noisy batches can still leave a profile over a quarter out, as README.md says. These are the
// jobs whose noise once added up.
test "the noise of varied jobs doesn't add up from run to run" {
  steady = each(
    Steady { length: :of_4ms, mix: :varied, scales: :to_a_wide_peak, seed: 84 },
    Steady { length: :of_4ms, mix: :varied, scales: :backwards, seed: 12 },
    Steady { length: :of_100ms, mix: :varied, scales: :to_a_wide_peak, seed: 3 },
    Steady { length: :of_100ms, mix: :varied, scales: :poorly, seed: 61 },
    Steady { length: :of_100ms, mix: :varied, scales: :backwards, seed: 42 },
  )

  expect_no_drift(steady, 100)
}

test "first jobs that take as long as last time aren't taken for a stall, however long that is" {
  law = Law { serial: each(0.0, 0.3) }
  long_jobs = each(16, 17)
  lengths = List.filled_by(400, i => if i < long_jobs { 10s } else { 500ms })
  phases: List<Phase> = [phase(400, lengths, law)]
  var profile = count_alone(phases).profile
  for _ in 0..3 {
    ran = count_alone(phases, profile)
    expect ran.interruptions == 0
    profile = ran.profile
  }
}

test "a test runner that hangs from the start loses its cores after four of its longest jobs" {
  profile = count_alone([phase(160, around(1s))]).profile
  var pair = with_pair(profile)
  expect pair.allocator.safe_point(0, 0s) == 15
  cores = pair.run_with_hangs(7s, each(hung, silent), _ => true)
  expect cores[..300].all(it => it[0] >= 14) and cores[650][0] == 1 and cores[699][1] >= 14
  expect pair.allocator.profile(0) == profile
}

// Returns what the last profile promises.
fn expect_put_right(length: CountedLength, mix: PlainMix, seed: u8) -> Int {
  scaling = Steady { length, mix, scales: :perfectly, seed }.phase(3000)
  backwards = Steady { length, mix, scales: :backwards, seed }.phase(900)
  overrated = count_alone([backwards], count_alone([scaling]).profile).profile

  // With varied jobs, the baseline and the point above it can each be a quarter out.
  expect promise(overrated) <= if mix is :varied { 1778 } else { 1333 }
  promised = promise(count_alone([scaling], overrated).profile)
  expect promised >= if mix is :varied { 9000 } else { 12_000 }
  promised
}

test "a test runner's wrong profile is put right, either way" (
  length: CountedLength,
  mix: PlainMix,
  seed: u8,
) {
  set_time_limit(120s)
  _ = expect_put_right(length, mix, seed)
}

// Noise has its profile start it on two cores, where it's then twice as fast.
test "a test runner that has begun to scale isn't left with the baseline of shorter jobs" {
  expect expect_put_right(:of_4ms, :varied, 204) >= 12_000
}

test "a test runner's wrong profile costs about as much as the same change within a run" {
  (earlier, later) = each((Law {}, choked), (choked, Law {}))
  phases = [phase(600, around(1s), earlier), phase(each(160, 600), around(1s), later)]
  first = count_alone([phases[0]])
  within_a_run = count_alone(phases).finished - first.finished
  expect count_alone([phases[1]], first.profile).finished <= within_a_run * 115 / 100
}

// In tenths, if the profile has a point there.
fn speedup_on_16(profile: Profile?) -> Int? {
  ((try (try profile).speedups().first_where(it => it.cores == 16)).speedup + 50) / 100
}

test "once its jobs are three times as long, a test runner's wrong profile is handed on" {
  longer = phase(1000, around(300ms))
  var profile = count_alone([phase(1000, tenths)]).profile
  for _ in 0..3 {
    profile = count_alone([longer], profile).profile
    expect speedup_on_16(profile) == 53
  }

  expect speedup_on_16(count_alone([longer]).profile) == 160
}

test "a link of short jobs doesn't spoil the profile of a build that counts whole jobs" {
  phases: List<Phase> = [phase(160, around(1s)), phase(each(1, 3, 40, 3000), [20ms], serial)]
  var profile = count_alone(phases).profile
  for _ in 0..3 {
    ran = count_alone(phases, profile)
    expect 12_000 <= promise(ran.profile) <= 21_000
    expect count_alone([phases[0]], ran.profile).finished <= 13s
    profile = ran.profile
  }
}

test "a test runner's stall isn't remembered" {
  work = phase(800, tenths)
  given: Profile? = each(none, count_alone([work]).profile)
  neighbor: List<Phase> = [phase(10_000, [20ms], serial)]
  stalled = host.run([guest([work, phase(16, [30s]), work], profile: given), guest(neighbor)])[0]
  expect stalled.interruptions > 0
  expect count_alone([work], stalled.profile).finished
    <= count_alone([work], count_alone([work]).profile).finished
  var pair = with_pair(stalled.profile)
  expect pair.allocator.safe_point(0, 0s) == 15
  expect pair.run_with_hangs(1s, hung, _ => true)[99][0] == 1
}
