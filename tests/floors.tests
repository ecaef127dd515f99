// Programs that are given a floor, in whole simulated runs.
import crc
import random

import comparison
import corescale { Floor, Move, Profile, Settings }
import simulation { Machine, Outcome, Run }
import workload { Law, Phase, Program, varied_jobs }

table Jobs | lengths: List<Duration> | of_suite: Size | of_build: Size | build_arrives: Duration {
  long     | [1100ms, 2s, 2900ms]    | 120            | 600            | 20s
  short    | [20ms]                  | 3000           | 12_000         | 2s
}

const no_trials = Settings { trial_interval: none }

fn phase(count: Size, jobs: Jobs, serial: F64) -> Phase {
  lengths = jobs.lengths
  Phase {
    jobs: List.filled_by(count, i => lengths[i % lengths.size]),
    scaling: :law(Law { serial }),
  }
}

// An interrupted job starts over.
fn suite(jobs: Jobs, floor: Floor = 6) -> Program {
  Program { name: "suite", phases: [phase(jobs.of_suite, jobs, 0.2)], redo: 1h, floor }
}

fn build(jobs: Jobs) -> Program {
  phases: List<Phase> = [phase(jobs.of_build, jobs, 0.01)]
  Program { name: "build", phases, arrives: jobs.build_arrives, redo: 1h }
}

fn run(programs: [Program], settings: Settings = Settings {}, cores: Int = 16) -> Run {
  simulation.run(Machine { cores, settings }, programs)
}

fn profile_alone(program: Program) -> Profile? { run([program]).outcomes[0].profile }

fn profiled(take program: Program) -> Program {
  profile = profile_alone(program)
  Program { ..program, profile }
}

fn Run.cores_at(self, time: Duration) -> List<Int> { @outcomes.map(it => it.cores_at(time)) }

// The time from its arrival to its finish, to the nearest millisecond.
fn Outcome.ms(self) -> Int { (@turnaround() + 500us).ms() }

fn Outcome.fewest_cores(self, from: Duration, to: Duration) -> Size {
  var fewest = @cores_at(from)
  for share in @allocation {
    if from <= share.from <= to { fewest = min(fewest, share.cores) }
  }

  fewest
}

// Whether any move before `end` takes a core from the program while it has no more than `floor`.
fn Run.takes_below(self, pid: Int, floor: Floor, end: Duration) -> Bool {
  var cores = 0
  for move in @moves.filter(move => move.at < end) {
    if move.donor == pid and cores <= floor { return true }
    if move.donor == pid { cores -= move.cores }
    if move.receiver == pid { cores += move.cores }
  }

  false
}

// Up to five programs, which arrive at different times, may sleep, and may scale backwards.
fn drawn_crowd(edit rng: random.Rng) -> List<Program> {
  List.filled_by(rng.between(1, 5), _ => {
    phases = List.filled_by(rng.between(1, 3), _ => Phase {
      jobs: varied_jobs(rng.between(1, 400), rng.between(1, 12).pow(2) * 1ms),
      scaling: :law(Law { serial: rng.float().powi(3), crosstalk: rng.float().powi(4) / 10.0 }),
      wait: rng.below(2) * 30ms,
    })

    Program { name: "p", phases, arrives: rng.below(1000) * 1ms }
  })
}

// The checksum was taken before there were floors. It has to be taken again after any change that's
// meant to move cores differently.
test "if no program is given a floor, every move is as it was before there were any" {
  var rng = random.new(2), checksum: u32 = 0
  for seed in 0..60 {
    machine = Machine { cores: rng.between(2, 24), noise: F64(seed % 3) / 20.0 }
    result = comparison.compare(machine, drawn_crowd(edit rng), with_second_run: true)
    for moves in [
      result.measured.moves,
      result.second_run?.moves else [],
      result.equal_split.moves,
    ] {
      checksum = crc.crc32(checksum, "{moves}")
    }
  }

  expect checksum == 163_183_985
}

test "a suite keeps its floor when a build that scales better arrives" {
  outcomes = run([suite(:long), build(:long)]).outcomes
  expect outcomes[0].fewest_cores(20s, 65s) >= 6
  expect outcomes[1].allocation.any(share => share.from <= 30s and share.cores == 10)
  expect outcomes[0].turnaround() <= 85s and outcomes[1].turnaround() <= 116s
  expect run([suite(:long, floor: 1), build(:long)]).outcomes.map(it => it.ms())
    == [136_609, 99_120]
}

test "an equal split ignores a floor" {
  equal = Settings { policy: :equal_split }
  ran = run([suite(:long, each(1, 6, 12, 100)), build(:long)], equal)
  expect ran.outcomes.map(it => it.ms()) == [70_718, 111_099]
  expect ran == run([suite(:long, floor: 1), build(:long)], equal)
}

test "a build with a profile wins the cores above a floor, after the grace period" {
  ran = run([suite(:long), profiled(build(:long))])
  expect ran.moves.count(move => move.interrupts and move.donor == 0 and move.at < 20_050ms) <= 1
  expect ran.cores_at(20_100ms) == [6, 10]
  expect run([suite(:long, floor: 1), profiled(build(:long))]).cores_at(20_100ms) == [1, 15]
}

test "a floor keeps cores that have no workers yet, but doesn't bring a program up to it" {
  (tests, compile) = (profiled(suite(:long)), Program { ..profiled(build(:long)), arrives: 0s })
  first = run([tests, compile])
  expect first.cores_at(0s) == [6, 10] and not first.takes_below(0, 6, 60s)
  second = run([compile, tests])
  expect second.cores_at(0s) == [15, 1] and not second.takes_below(1, 6, 60s)
}

test "a program gives up its floor's cores when it sleeps, and doesn't have them back" {
  work = phase(600, :short, 0.2)
  sleeper = Program { ..suite(:short), phases: [work, Phase { ..work, wait: 1s }] }
  ran = run([sleeper, build(:short)], no_trials)
  expect ran.cores_at(3s)[0] == 6 and ran.cores_at(4s) == [0, 16] and ran.cores_at(5s) == [1, 15]
}

test "a profile doesn't carry a floor" {
  again = Program { ..suite(:long, floor: 1), profile: profile_alone(suite(:long)) }
  expect run([again, build(:long)]).outcomes[0].fewest_cores(20s, 30s) == 1
}

fn newcomer(arrives: Duration) -> Program {
  Program { name: "newcomer", phases: [phase(50, :short, 1.0)], arrives, redo: 1h }
}

fn Run.first_move_to(self, pid: Int) -> Move? { @moves.first_where(move => move.receiver == pid) }

test "a newcomer's first core comes from a program that's above its floor, though it loses more" {
  ran = run([suite(:short), build(:short), newcomer(5s)], no_trials)
  expect ran.first_move_to(2) is some(move) and move.reason is :first_core and move.donor == 1
  expect ran.cores_at(5500ms)[0] == 6
}

test "a newcomer has a core at once, even if floors keep all of them" {
  ran = run([suite(:short, floor: each(16, 100)), newcomer(5s)])
  expect ran.cores_at(4999ms) == [16, 0] and ran.cores_at(5s) == [15, 1]
  expect ran.outcomes[0].fewest_cores(5s, 7s) == 15 and ran.outcomes[1].turnaround() == 1s
}
