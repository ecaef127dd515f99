// Programs that are run again with the profile of an earlier run, in whole simulated runs.
import crc
import random

import corescale { BadProfile, Profile, Settings }
import simulation { Machine, Outcome }
import workload { Law, Phase, Program, varied_jobs }

const seconds: [Duration; 3] = [1100ms, 2s, 2900ms]
const equal_split = Settings { policy: :equal_split }

fn phase(jobs: Size, lengths: [Duration], serial: F64, crosstalk: F64 = 0.0) -> Phase {
  Phase {
    jobs: List.filled_by(jobs, i => lengths[i % lengths.size]),
    scaling: :law(Law { serial, crosstalk }),
  }
}

fn build() -> Phase { phase(48, seconds, 0.01) }

// An interrupted job starts over.
fn program(take phases: List<Phase>, profile: Profile? = none) -> Program {
  Program { name: "p", phases, redo: 1h, profile }
}

fn alone(
  take phases: List<Phase>,
  profile: Profile? = none,
  cores: Int = 16,
  settings: Settings = Settings {},
) -> Outcome {
  simulation.run(Machine { cores, settings }, [program(phases, profile)]).outcomes[0]
}

// The time from its arrival to its finish, to the nearest millisecond.
fn Outcome.ms(self) -> Int { (@turnaround() + 500us).ms() }

fn build_profile() -> Profile {
  alone([build()]).profile else panic("the build was measured")
}

// The checksum was taken before there were profiles. It has to be taken again after any change
// that's meant to move cores differently.
test "if no program is given a profile, every move is as it was before there were any" {
  var rng = random.new(1), checksum: u32 = 0
  for seed in 0..40 {
    programs = List.filled_by(rng.between(1, 4), _ => {
      phases = List.filled_by(rng.between(1, 3), _ => Phase {
        jobs: varied_jobs(rng.between(1, 300), rng.between(1, 12).pow(2) * 1ms),
        scaling: :law(Law { serial: rng.float().powi(3), crosstalk: rng.float().powi(4) / 10.0 }),
        wait: rng.below(2) * 30ms,
      })

      Program { name: "p", phases, arrives: rng.below(1000) * 1ms }
    })

    machine = Machine { cores: rng.between(2, 24), noise: F64(seed % 3) / 20.0 }
    checksum = crc.crc32(checksum, "{simulation.run(machine, programs).moves}")
  }

  expect checksum == 364_971_272
}

test "a build's second run starts on every core" {
  expect alone([build()]).ms() == 10_860
  second = alone([build()], build_profile())
  expect second.cores_at(0s) == 16 and second.finished <= 9300ms
}

test "an equal split ignores a profile, and hands it back" {
  profile: Profile? = each(none, build_profile())
  outcome = alone([build()], profile, settings: equal_split)
  expect outcome.ms() == 8682 and outcome.speedups == [] and outcome.profile == profile
}

test "a profile serves a machine of any size, up to twice the largest count that was measured" {
  (cores, starts_on) = each((1, 1), (4, 4), (24, 24), (100, 32))
  expect alone([build()], build_profile(), cores).cores_at(0s) == starts_on
}

test "a tiny run forgets nothing" {
  small = alone([phase(3, seconds, 0.01)], build_profile())
  again = alone([build()], small.profile)
  expect again.cores_at(0s) == 16 and again.finished <= 9300ms
}

type Few = Int where 1 <= it <= 16

// Trials fill this one's table, and its fall past eight cores is what a next run most needs to
// know.
test "a small run pushes no point out of a full profile" (jobs: Few, cores: Few) {
  cliff = Phase { jobs: [20ms], scaling: :listed([2.0, 3.0, 4.0, 5.0, 6.0, 7.0, 8.0, 3.0]) }

  full = alone([Phase { ..cliff, jobs: varied_jobs(4000, 20ms) }]).profile else panic("measured")
  expect full.speedups().size == 8
  after = alone([Phase { ..cliff, jobs: varied_jobs(jobs, 100ms) }], full, cores).profile
  expect after?.speedups().map(it => it.cores) == full.speedups().map(it => it.cores)
}

fn suite() -> Phase { phase(120, seconds, 0.2) }

test "a build that arrives with a profile wins a suite's cores, after the grace period" {
  late = Program { ..program([build()], build_profile()), arrives: 20s }
  ran = simulation.run(Machine { cores: 16 }, [program([suite()]), late])
  expect ran.moves.count(move => move.interrupts and 20s <= move.at < 20_050ms) <= 1
  expect ran.outcomes[1].cores_at(20_300ms) >= 12 and ran.outcomes[1].turnaround() <= 11s
  unknown = [program([suite()]), Program { ..late, profile: none }]
  expect simulation.run(Machine { cores: 16 }, unknown).outcomes[1].ms() == 12_642
}

test "two that arrive together start on what they gain from, in either order" {
  var programs = [program([build()], build_profile()), program([suite()], alone([suite()]).profile)]
  var expected = [15, 1]
  if each(false, true) {
    programs.reverse()
    expected.reverse()
  }

  expect simulation.run(Machine { cores: 16 }, programs).outcomes.map(it => Int(it.cores_at(0s)))
    == expected
}

fn starts_on(profile: Profile?) -> Size { alone([build()], profile).cores_at(0s) }

test "a build that ends with a serial link starts its next compile on every core, run after run" {
  phases = [build(), phase(300, [20ms], 1.0)]
  var outcome = alone(phases)
  expect outcome.ms() == 16_860 and alone(phases, settings: equal_split).ms() == 14_682
  for _ in 0..3 {
    outcome = alone(phases, outcome.profile)
    expect outcome.cores_at(0s) == 16 and outcome.finished <= 15_500ms
  }
}

test "a program that begins with a choked phase isn't started on the cores that it uses later" {
  phases = [choked(), scaling()]
  var outcome = alone(phases)
  for _ in 0..3 {
    outcome = alone(phases, outcome.profile)
    expect outcome.cores_at(0s) == 1
  }
}

fn scaling() -> Phase { phase(2000, [20ms], 0.0) }

fn choked() -> Phase { phase(1000, [20ms], 1.0, 0.1) }

test "a profile that promises too much is put right, and then so is one that promises too little" {
  expect alone([scaling()]).ms() == 2580 and alone([choked()]).ms() == 20_357
  overrated = alone([choked()], alone([scaling()]).profile)
  expect overrated.cores_at(0s) == 16 and overrated.finished <= 23_500ms
  expect alone([choked()], overrated.profile).cores_at(0s) == 1
  underrated = alone([scaling()], overrated.profile)
  expect underrated.cores_at(0s) == 1 and underrated.finished <= 3500ms
  expect alone([scaling()], underrated.profile).cores_at(0s) == 16
}

table Scales       | serial: F64 | crosstalk: F64 {
  perfectly        | 0.0         | 0.0
  well             | 0.02        | 0.0
  poorly           | 0.3         | 0.0
  not_at_all       | 1.0         | 0.0
  to_a_wide_peak   | 0.1         | 0.01
  to_a_narrow_peak | 0.0         | 0.1
  backwards        | 1.0         | 0.1
}

table Length | time: Duration | jobs: Size {
  short      | 20ms           | 3000
  medium     | 200ms          | 600
  long       | 2s             | 300
}

fn Scales.phase(self, length: Length) -> Phase {
  Phase { ..phase(1, [0s], @serial, @crosstalk), jobs: varied_jobs(length.jobs, length.time) }
}

// A table is allowed to be a quarter out.
fn expect_right(profile: Profile?, work: Phase) {
  speedups = List.filled_by(16, i => work.scaling.speedup(i + 1))
  expect speedups[starts_on(profile) - 1] >= 0.75 * (speedups.max() else 1.0)
  promised = (profile?.speedups() else []).map(it => it.speedup).max() else 0
  expect F64(promised) * 0.75 <= (speedups.max() else 1.0) * 1000.0
}

test "whatever profile a run was given, from whatever machine, its own is right" (
  earlier: Scales,
  cores: Few,
  later: Scales,
  length: Length,
) {
  set_time_limit(120s)
  given = alone([earlier.phase(length)], cores: cores).profile
  expect_right(alone([later.phase(length)], given).profile, later.phase(length))
}

test "a later phase doesn't spoil a profile, however many jobs it has" (
  first: Scales,
  length: Length,
  link_jobs: u8,
  sleeps: Bool,
) {
  set_time_limit(120s)
  link = Phase { ..phase(Int(link_jobs) + 1, [20ms], 1.0), wait: Int(sleeps) * 1s }
  var profile: Profile? = none
  for _ in 0..2 {
    profile = alone([first.phase(length), link], profile).profile
    expect_right(profile, first.phase(length))
  }
}

test "a profile that's written and read back makes the same moves, and other text is refused" {
  line = build_profile().line()
  machine = Machine { cores: 16 }
  expect simulation.run(machine, [program([build()], Profile.parse(line))])
    == simulation.run(machine, [program([build()], build_profile())])
  for text in ["", "hello"] { expect Profile.parse(text) fails BadProfile.not_a_profile }
  expect Profile.parse(line[..line.size - 1]) fails BadProfile.cut_short
}

test "a wrong profile costs about as much as the same change within a run" {
  set_time_limit(120s)
  length = each(Length.all)
  (earlier, later) = (each(Scales.all).phase(length), each(Scales.all).phase(length))
  first = alone([earlier])
  within_a_run = alone([earlier, later]).finished - first.finished
  expect alone([later], first.profile).finished <= within_a_run * 115 / 100 + length.time * 3
}

test "a profile that promises too much doesn't keep cores from a neighbor, however long the jobs" {
  length = each(Length.all)
  given = alone([Scales.perfectly.phase(length)]).profile
  neighbor = program([phase(3000, [20ms], 0.2)])
  programs = [program([each(Scales.not_at_all, Scales.backwards).phase(length)], given), neighbor]
  outcomes = simulation.run(Machine { cores: 16 }, programs).outcomes
  expect outcomes[0].cores_at(0s) == 15 and outcomes[1].cores_at(450ms) >= 14
  expect starts_on(outcomes[0].profile) == 1
}
