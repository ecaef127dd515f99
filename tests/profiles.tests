// Programs that are run again with the profile of an earlier run, in whole simulated runs.
import corescale { BadProfile, Profile }
import workload { Law, Phase, Program, varied_jobs }
import ./programs {
  choked, cores_at, equal_split, phase, program, promise, run, run_alone, serial, turnaround_ms,
  turnarounds, two_seconds, varied_phase,
}
import ./steady { Length, Scales }

fn build() -> Phase { phase(48, two_seconds, Law { serial: 0.01 }) }

fn build_profile() -> Profile {
  run_alone([build()]).profile else panic("the build was measured")
}

test "a build's second run starts on every core" {
  expect turnaround_ms(run_alone([build()])) == 10_860
  second = run_alone([build()], build_profile())
  expect second.cores_at(0s) == 16 and second.finished <= 9300ms
}

test "an equal split ignores a profile, and hands it back" {
  profile: Profile? = each(none, build_profile())
  outcome = run_alone([build()], profile, settings: equal_split)
  expect turnaround_ms(outcome) == 8682 and outcome.speedups == [] and outcome.profile == profile
}

test "a profile serves a machine of any size, up to twice the largest count that was measured" {
  (cores, starts_on) = each((1, 1), (4, 4), (24, 24), (100, 32))
  expect run_alone([build()], build_profile(), cores: cores).cores_at(0s) == starts_on
}

test "a tiny run forgets nothing" {
  small = run_alone([phase(3, two_seconds, Law { serial: 0.01 })], build_profile())
  again = run_alone([build()], small.profile)
  expect again.cores_at(0s) == 16 and again.finished <= 9300ms
}

type UpTo16 = Int where 1 <= it <= 16

// Trials fill this one's table, and its fall past eight cores is what a next run most needs to
// know.
test "a small run pushes no point out of a full profile" (jobs: UpTo16, cores: UpTo16) {
  cliff = Phase { jobs: [20ms], scaling: :listed([2.0, 3.0, 4.0, 5.0, 6.0, 7.0, 8.0, 3.0]) }

  full =
    run_alone([Phase { ..cliff, jobs: varied_jobs(4000, 20ms) }]).profile else panic("measured")
  expect full.speedups().size == 8
  after = run_alone([Phase { ..cliff, jobs: varied_jobs(jobs, 100ms) }], full, cores: cores).profile
  expect after?.speedups().map(it => it.cores) == full.speedups().map(it => it.cores)
}

fn suite() -> Phase { phase(120, two_seconds, Law { serial: 0.2 }) }

test "a build that arrives with a profile wins a suite's cores, after the grace period" {
  late = Program { ..program([build()], build_profile()), arrives: 20s }
  ran = run([program([suite()]), late])
  expect ran.moves.count(move => move.interrupts and 20s <= move.at < 20_050ms) <= 1
  expect ran.outcomes[1].cores_at(20_300ms) >= 12 and ran.outcomes[1].turnaround() <= 11s
  unknown = [program([suite()]), Program { ..late, profile: none }]
  expect turnaround_ms(run(unknown).outcomes[1]) == 12_642
}

test "a profile wins cores from a running program, though they lie idle for a whole job" {
  long_jobs = phase(64, [60s], Law { serial: 0.01 })
  (profile, cores, times) = each<(Profile?, [Int; 2], [Duration; 2])>(
    (run_alone([long_jobs]).profile, [1, 15], [164_800ms, 394_800ms]),
    (none, [13, 3], [46_800ms, 454_200ms]),
  )

  tests = program([phase(9000, [20ms], Law { serial: 0.2 })])
  ran = run([tests, program([long_jobs], profile, arrives: 5s)])
  expect cores_at(ran, 30s) == cores and turnarounds(ran) == times
}

test "two that arrive together start on what they gain from, in either order" {
  var programs = [
    program([build()], build_profile()),
    program([suite()], run_alone([suite()]).profile),
  ]
  var expected = [15, 1]
  if each(false, true) {
    programs.reverse()
    expected.reverse()
  }

  expect cores_at(run(programs), 0s) == expected
}

fn starts_on(profile: Profile?) -> Size { run_alone([build()], profile).cores_at(0s) }

test "a build that ends with a serial link starts its next compile on every core, run after run" {
  phases = [build(), phase(300, [20ms], serial)]
  var outcome = run_alone(phases)
  expect turnaround_ms(outcome) == 16_860
    and turnaround_ms(run_alone(phases, settings: equal_split)) == 14_682
  for _ in 0..3 {
    outcome = run_alone(phases, outcome.profile)
    expect outcome.cores_at(0s) == 16 and outcome.finished <= 15_500ms
  }
}

test "a program that begins with a choked phase isn't started on the cores that it uses later" {
  phases = [choked_phase(), scaling_phase()]
  var outcome = run_alone(phases)
  for _ in 0..3 {
    outcome = run_alone(phases, outcome.profile)
    expect outcome.cores_at(0s) == 1
  }
}

fn scaling_phase() -> Phase { phase(2000, [20ms]) }

fn choked_phase() -> Phase { phase(1000, [20ms], choked) }

test "a profile that promises too much is put right, and then so is one that promises too little" {
  expect turnaround_ms(run_alone([scaling_phase()])) == 2580
    and turnaround_ms(run_alone([choked_phase()])) == 20_357
  overrated = run_alone([choked_phase()], run_alone([scaling_phase()]).profile)
  expect overrated.cores_at(0s) == 16 and overrated.finished <= 23_500ms
  expect run_alone([choked_phase()], overrated.profile).cores_at(0s) == 1
  underrated = run_alone([scaling_phase()], overrated.profile)
  expect underrated.cores_at(0s) == 1 and underrated.finished <= 3500ms
  expect run_alone([scaling_phase()], underrated.profile).cores_at(0s) == 16
}

const profiled_scales: List<Scales> = [
  :perfectly,
  :well,
  :poorly,
  :not_at_all,
  :to_a_wide_peak,
  :to_a_narrow_peak,
  :backwards,
]

type ProfiledScales = Scales where profiled_scales.has(it)

const profiled_lengths: List<Length> = [:of_20ms, :of_200ms, :of_2s]
type ProfiledLength = Length where profiled_lengths.has(it)

table jobs_in_run(length: Length) -> Size {
  :of_20ms  => 3000
  :of_200ms => 600
  else      => 300
}

fn Scales.phase(self, length: Length) -> Phase {
  varied_phase(jobs_in_run(length), length.time, @law)
}

// A table is allowed to be a quarter out.
fn expect_right(profile: Profile?, work: Phase) {
  speedups = List.filled_by(16, i => work.scaling.speedup(i + 1))
  expect speedups[starts_on(profile) - 1] >= 0.75 * (speedups.max() else 1.0)
  expect F64(promise(profile)) * 0.75 <= (speedups.max() else 1.0) * 1000.0
}

test "whatever profile a run was given, from whatever machine, its own is right" (
  earlier: ProfiledScales,
  cores: UpTo16,
  later: ProfiledScales,
  length: ProfiledLength,
) {
  set_time_limit(120s)
  given = run_alone([earlier.phase(length)], cores: cores).profile
  expect_right(run_alone([later.phase(length)], given).profile, later.phase(length))
}

test "a later phase doesn't spoil a profile, however many jobs it has" (
  first: ProfiledScales,
  length: ProfiledLength,
  link_jobs: u8,
  sleeps: Bool,
) {
  set_time_limit(120s)
  link = Phase { ..phase(Int(link_jobs) + 1, [20ms], serial), wait: Int(sleeps) * 1s }
  var profile: Profile? = none
  for _ in 0..2 {
    profile = run_alone([first.phase(length), link], profile).profile
    expect_right(profile, first.phase(length))
  }
}

test "a profile that's written and read back makes the same moves, and other text is refused" {
  line = build_profile().line()
  expect run([program([build()], Profile.parse(line))])
    == run([program([build()], build_profile())])
  for text in ["", "hello"] { expect Profile.parse(text) fails BadProfile.not_a_profile }
  expect Profile.parse(line[..line.size - 1]) fails BadProfile.cut_short
}

test "a wrong profile costs about as much as the same change within a run" {
  set_time_limit(120s)
  length = each(profiled_lengths)
  (earlier, later) = (each(profiled_scales).phase(length), each(profiled_scales).phase(length))
  first = run_alone([earlier])
  within_a_run = run_alone([earlier, later]).finished - first.finished
  expect run_alone([later], first.profile).finished <= within_a_run * 115 / 100 + length.time * 3
}

test "a profile that promises too much doesn't keep cores from a neighbor, however long the jobs" {
  length = each(profiled_lengths)
  given = run_alone([Scales.perfectly.phase(length)]).profile
  neighbor = program([phase(3000, [20ms], Law { serial: 0.2 })])
  programs = [program([each(Scales.not_at_all, Scales.backwards).phase(length)], given), neighbor]
  outcomes = run(programs).outcomes
  expect outcomes[0].cores_at(0s) == 15 and outcomes[1].cores_at(450ms) >= 14
  expect starts_on(outcomes[0].profile) == 1
}
