// Programs that are given a floor, in whole simulated runs.
import random

import comparison
import corescale { Floor, Move, Profile }
import simulation { Machine, Run }
import workload { Law, Phase, Program }
import ./programs {
  choked, cores_at, drawn_crowd, equal_split, fewest_cores, no_trials, phase, program, run,
  run_alone, serial, turnaround_ms, turnarounds, two_seconds,
}

table Jobs | lengths: List<Duration> | of_suite: Size | of_build: Size | build_arrives: Duration {
  long     | two_seconds             | 120            | 600            | 20s
  short    | [20ms]                  | 3000           | 12_000         | 2s
}

fn suite(jobs: Jobs, floor: Floor = 6) -> Program {
  program([phase(jobs.of_suite, jobs.lengths, Law { serial: 0.2 })], floor: floor)
}

fn build(jobs: Jobs) -> Program {
  program([phase(jobs.of_build, jobs.lengths, Law { serial: 0.01 })], arrives: jobs.build_arrives)
}

fn profile_alone(lone: Program) -> Profile? { run([lone]).outcomes[0].profile }

fn profiled(first: Program) -> Program { Program { ..first, profile: profile_alone(first) } }

// Whether any move before `end` takes a core from the program while it has no more than `floor`.
fn Run.takes_below(self, pid: Int, floor: Floor, end: Duration) -> Bool {
  var cores = 0
  for move in @moves.filter(move => move.at < end) {
    if move.donor == pid and cores <= floor { return true }
    if move.donor == pid { cores -= move.cores }
    if move.receiver == pid { cores += move.cores }
  }

  false
}

test "a suite keeps its floor when a build that scales better arrives" {
  outcomes = run([suite(:long), build(:long)]).outcomes
  expect fewest_cores(outcomes[0], 20s, 65s) >= 6
  expect outcomes[1].allocation.any(share => share.from <= 30s and share.cores == 10)
  expect outcomes[0].turnaround() <= 85s and outcomes[1].turnaround() <= 116s
  expect run([suite(:long, floor: 1), build(:long)]).outcomes.map(it => turnaround_ms(it))
    == [136_609, 99_120]
}

test "an equal split ignores a floor" {
  ran = run([suite(:long, each(1, 6, 12, 100)), build(:long)], equal_split)
  expect ran.outcomes.map(it => turnaround_ms(it)) == [70_718, 111_099]
  expect ran == run([suite(:long, floor: 1), build(:long)], equal_split)
}

test "a build with a profile wins the cores above a floor, after the grace period" {
  ran = run([suite(:long), profiled(build(:long))])
  expect ran.moves.count(move => move.interrupts and move.donor == 0 and move.at < 20_050ms) <= 1
  expect cores_at(ran, 20_100ms) == [6, 10]
  expect cores_at(run([suite(:long, floor: 1), profiled(build(:long))]), 20_100ms) == [1, 15]
}

test "a floor keeps cores that have no workers yet, but doesn't bring a program up to it" {
  (tests, compile) = (profiled(suite(:long)), Program { ..profiled(build(:long)), arrives: 0s })
  first = run([tests, compile])
  expect cores_at(first, 0s) == [6, 10] and not first.takes_below(0, 6, 60s)
  second = run([compile, tests])
  expect cores_at(second, 0s) == [15, 1] and not second.takes_below(1, 6, 60s)
}

test "a program gives up its floor's cores when it sleeps, and doesn't have them back" {
  work = phase(600, [20ms], Law { serial: 0.2 })
  sleeper = Program { ..suite(:short), phases: [work, Phase { ..work, wait: 1s }] }
  ran = run([sleeper, build(:short)], no_trials)
  expect cores_at(ran, 3s)[0] == 6 and cores_at(ran, 4s) == [0, 16] and cores_at(ran, 5s) == [1, 15]
}

test "a profile doesn't carry a floor" {
  again = Program { ..suite(:long, floor: 1), profile: profile_alone(suite(:long)) }
  expect fewest_cores(run([again, build(:long)]).outcomes[0], 20s, 30s) == 1
}

// The profile is of a program that's fastest on three cores.
test "a wrong profile can cost a program a core below its floor" {
  wrong = run_alone([phase(3000, [20ms], Law { crosstalk: 0.1 })]).profile
  (profile, times) =
    each<(Profile?, [Duration; 2])>((wrong, [80_900ms, 116_700ms]), (none, [81_500ms, 116_500ms]))
  ran = run([
    Program { ..suite(:long), profile },
    Program { ..profiled(build(:long)), arrives: 3s },
  ])
  trade =
    ran.moves.first_where(move => move.at < 2s and move.donor == 0 and move.reason is :trade(_))
  expect (trade is none) == (profile is none)
  if trade is some(move) {
    expect cores_at(ran, move.at)[0] < 6 and cores_at(ran, 5s)[0] == 6
  }

  expect turnarounds(ran) == times
}

fn newcomer(arrives: Duration) -> Program { program([phase(50, [20ms], serial)], arrives: arrives) }

fn Run.first_move_to(self, pid: Int) -> Move? { @moves.first_where(move => move.receiver == pid) }

test "a newcomer's first core comes from a program that's above its floor, though it loses more" {
  ran = run([suite(:short), build(:short), newcomer(5s)], no_trials)
  expect ran.first_move_to(2) is some(move) and move.reason is :first_core and move.donor == 1
  expect cores_at(ran, 5500ms)[0] == 6
}

test "a newcomer has a core at once, even if floors keep all of them" {
  ran = run([suite(:short, floor: each(16, 100)), newcomer(5s)])
  expect cores_at(ran, 4999ms) == [16, 0] and cores_at(ran, 5s) == [15, 1]
  expect fewest_cores(ran.outcomes[0], 5s, 7s) == 15 and ran.outcomes[1].turnaround() == 1s
}

test "a floor holds through its program's trials and another's, and in a second run" {
  programs = [suite(:short), build(:short)]
  result = comparison.compare(Machine { cores: 16 }, programs, with_second_run: true)
  for ran in [result.measured, result.second_run else panic("it was asked for")] {
    expect fewest_cores(ran.outcomes[0], 2s, 18s) >= 6 and ran.outcomes[0].turnaround() <= 20_500ms
    for pid in 0..2 { expect ran.trials_of(pid).size > 0 }
  }

  expect turnaround_ms(run([suite(:short, floor: 1), build(:short)]).outcomes[0]) == 28_699
}

// The counts that the program was tried on, if that moved a core.
fn Run.trials_of(self, pid: Int) -> Set<Int> {
  var counts = Set<Int>()
  for move in @moves {
    if move.reason is :trial(trial) and trial.pid == pid { counts.add(trial.cores) }
  }

  counts
}

test "a program whose floor is above the machine's total has no trial of fewer cores" {
  outcome = run([suite(:short)], cores: 4).outcomes[0]
  expect fewest_cores(outcome, 100ms, 23_900ms) == 4 and outcome.finished <= 24_200ms
  expect fewest_cores(run([suite(:short, floor: 1)], cores: 4).outcomes[0], 100ms, 23_900ms) == 3
}

test "a trial of fewer cores stops at the floor, and there's none of one core" {
  (floor, counts) = each((1, Set.of([12, 1])), (2, Set.of([12])), (14, Set.of([14])))
  long_build = Program {
    ..build(:short),
    phases: [phase(200_000, [20ms], Law { serial: 0.01 })],
    floor,
  }

  expect run([long_build]).trials_of(0) == counts
}

test "a trial borrows from a program that's above its floor, though it loses more" {
  late = Program { ..newcomer(5s), phases: [phase(500, [20ms], serial)] }
  ran = run([suite(:short), build(:short), late])
  loans =
    ran.moves.filter(move => move.at < 15s and move.receiver == 2 and move.reason is :trial(_))
  while_at_floor = loans.filter(move => ran.outcomes[0].cores_at(move.at - 1us) == 6)
  expect while_at_floor.size > 0 and while_at_floor.all(move => move.donor == 1)
  expect not ran.takes_below(0, 6, 15s)
}

test "a program that's below its floor keeps the cores that its trials bring" {
  early = Program {
    ..build(:short),
    arrives: 0s,
    phases: [phase(30_000, [20ms], Law { serial: 0.01 })],
  }

  ran = run([Program { ..suite(:short), arrives: 1s }, early])
  expect cores_at(ran, 1100ms)[0] < 6 and cores_at(ran, 15s)[0] >= 6
  expect not ran.takes_below(0, 6, 15s)
}

test "a look past a plateau goes as far as the others' floors allow" {
  plateau = Phase { ..phase(2000, [20ms]), scaling: :listed([1.0, 3.0]) }
  late = Program { ..newcomer(1s), phases: [plateau] }
  holder = Program { ..build(:short), arrives: 0s, floor: 13 }
  ran = run([holder, late])
  expect ran.trials_of(1).has(3) and not ran.takes_below(0, 13, 15s)
}

test "trials don't walk a program that more cores only slow up to its floor" {
  outcome = run([program([phase(3000, [20ms], choked)], floor: 16)]).outcomes[0]
  expect outcome.allocation.map(share => share.cores).max() == 4
}

type CoresTo24 = Int where 1 <= it <= 24

// Whether some measurement, with this much noise, could be no faster than one on fewer than `held`
// cores. That one may be from another phase, and a gain is rounded to thousandths.
fn may_seem_no_use(phases: [Phase], held: Size, cores: CoresTo24, noise: F64) -> Bool {
  for fewer in 1..held {
    best = phases.map(it => it.scaling.speedup(fewer)).max() else 0.0
    for more in fewer + 1..=cores {
      most = best * (1.0 + noise) + 0.001
      if phases.any(it => it.scaling.speedup(more) * (1.0 - noise) <= most) { return true }
    }
  }

  false
}

// Work is reported as it's done, so nobody stalls.
test "in any crowd, a floor only loses a core that's no use, or a first that nobody else can spare" (
  seed: u64,
  cores: CoresTo24,
  floors: [CoresTo24; 5],
  is_noisy: Bool,
) {
  set_time_limit(120s)
  var rng = random.new(seed), programs = drawn_crowd(edit rng), held = [0; 5]
  for pid, edit it in programs { it.floor = floors[pid] }
  machine = Machine { cores, noise: if is_noisy { 0.3 } else { 0.0 }, seed }
  for move in simulation.run(machine, programs).moves {
    if move.donor is some(pid) {
      if held[pid] <= floors[pid] and move.reason is not :released {
        is_only_spare = List.filled_by(5, other => held[other] <= floors[other]).all(it => it)
        expect (move.reason is :first_core and is_only_spare)
          or may_seem_no_use(programs[pid].phases, held[pid], cores, machine.noise)
      }

      held[pid] -= move.cores
    }

    if move.receiver is some(pid) { held[pid] += move.cores }
  }
}
