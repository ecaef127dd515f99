import ./corescale { Policy }
import ./workload { Law, Phase, varied_jobs }

const equal = Settings { policy: :equal_split }

fn program(jobs: Size, length: Duration, arrives: Duration = 0s) -> Program {
  Program { name: "p", phases: [Phase { jobs: List.filled(jobs, length) }], arrives }
}

fn Run.finishes(self) -> List<Duration> { @outcomes.map(outcome => outcome.finished) }

fn Outcome.changes(self) -> List<(Int, Int)> {
  @allocation.map(share => (share.from.ms(), Int(share.cores)))
}

test "with no programs, nothing happens" {
  expect run(Machine { cores: 4 }, []) == Run { cores: 4, outcomes: [], moves: [] }
}

test "an equal split hands a finished program's cores to the other" {
  ran = run(Machine { cores: 4, settings: equal }, [program(4, 100ms), program(12, 100ms)])
  expect ran.finishes() == [200ms, 400ms]
  expect ran.outcomes[1].changes() == [(0, 2), (200, 4), (400, 0)]
  expect [-1ms, 0s, 199ms, 200ms, 400ms].map(at => ran.outcomes[1].cores_at(at)) == [0, 2, 2, 4, 0]
}

test "a measured program doubles at its safe points" {
  ran = run(Machine { cores: 4 }, [program(11, 25ms)])

  // Each new core waits for the next job's end, and is measured by the second tick after that.
  expect ran.outcomes[0].changes() == [(0, 1), (10, 2), (40, 4), (100, 0)]
  expect ran.outcomes[0].speedups.map(it => it.speedup) == [1000, 2000, 4000]
}

test "a newcomer gets one core at once, and the next after the grace period" {
  ran = run(Machine { cores: 4, settings: equal }, [program(4, 1s), program(4, 100ms, 200ms)])
  expect ran.outcomes[1].changes() == [(200, 1), (250, 2), (400, 1), (500, 0)]
  expect ran.outcomes[0].interruptions == 2 and ran.outcomes[0].repeated == 2ms
}

test "with too few cores, programs run in order of arrival" {
  programs = [program(2, 10ms, 2ms), program(2, 10ms), program(2, 10ms, 1ms)]
  expect run(Machine { cores: 1 }, programs).finishes() == [60ms, 20ms, 40ms]
}

test "a program holds no core while it sleeps, and an idle year costs nothing" {
  year = 365 * 24h
  phases = [Phase { jobs: [5ms] }, Phase { jobs: [5ms], wait: year }, Phase { jobs: [5ms] }]
  ran = run(Machine { cores: 4 }, [Program { name: "p", phases }])
  expect ran.outcomes[0].changes() == [(0, 1), (5, 0), (year.ms() + 5, 1), (year.ms() + 15, 0)]
}

test "a run that would outlast the clock fails" {
  expect run(Machine { cores: 1 }, [program(1, 1s, end_of_time)]) fails TooLong {}
  stuck = Phase { jobs: [1s, 1s], scaling: :listed([1e-300]) }
  machine = Machine { cores: 2, settings: equal }
  expect run(machine, [Program { name: "p", phases: [stuck] }]) fails TooLong {}
}

test "a run fails if one report would hold too much work" {
  decade = 3650 * 24h
  machine = Machine { cores: 1, settings: Settings { window: decade } }
  expect run(machine, [program(1, decade)]) fails TooLong {}
}

type Few = Int where 1 <= it <= 12
type Percent = Int where 0 <= it <= 100

data DrawnPhase { jobs: Few, mean_ms: Few, serial: Percent, crosstalk: Percent, wait: Few? }
data Drawn { first: DrawnPhase, second: DrawnPhase?, arrives: u8, redo: Few }

type DrawnPrograms = List<Drawn> where it.size <= 6

fn DrawnPhase.phase(self) -> Phase {
  law = Law { serial: F64(@serial) / 100.0, crosstalk: F64(@crosstalk) / 1000.0 }
  jobs = varied_jobs(@jobs * @jobs, @mean_ms * 1ms)
  Phase { jobs, scaling: :law(law), wait: (@wait else 0) * 10ms }
}

fn Drawn.program(self) -> Program {
  var phases: List<Phase> = [@first.phase()]
  if @second is some(second) { phases.push(second.phase()) }
  Program { name: "p", phases, arrives: Int(@arrives) * 1ms, redo: @redo * 1ms }
}

// The core time that a program held.
fn Outcome.held(self) -> Duration {
  var total = 0s
  for i in 1..@allocation.size {
    total += (@allocation[i].from - @allocation[i - 1].from) * @allocation[i - 1].cores
  }

  total
}

test "every job is paid for in core time, and the allocations are what the moves add up to" (
  cores: Few,
  drawn: DrawnPrograms,
  policy: Policy,
  grace_ms: Percent,
  noise: Percent,
) {
  settings = Settings { policy, grace: grace_ms * 100us, window: 3ms, trial_interval: 20ms }
  programs = drawn.map(it => it.program())
  ran = run(Machine { cores, settings, noise: F64(noise) / 100.0 }, programs)
  for pid, outcome in ran.outcomes {
    for phase in programs[pid].phases {
      expect outcome.turnaround() >= phase.wait + (phase.jobs.max() else 0s) - 1us
    }

    // No worker is faster than a lone one, and each job's end is rounded to a microsecond.
    least = programs[pid].phases.sum(phase => phase.jobs.sum(job => job.micros() - cores))
    expect (outcome.held() - outcome.repeated).micros() >= least - outcome.interruptions
    expect outcome.allocation.last() == Share { from: outcome.finished, cores: 0 }
  }

  var held = List.filled(programs.size, 0)
  for i, move in ran.moves {
    if move.donor is some(pid) { held[pid] -= move.cores }
    if move.receiver is some(pid) { held[pid] += move.cores }
    expect held.sum() <= cores
    if ran.moves.get(i + 1)?.at != move.at {
      expect held == ran.outcomes.map(outcome => Int(outcome.cores_at(move.at)))
    }
  }
}

// How long a program had a core.
fn Outcome.running(self) -> Duration {
  var total = 0s
  for i in 1..@allocation.size {
    if @allocation[i - 1].cores > 0 { total += @allocation[i].from - @allocation[i - 1].from }
  }

  total
}

// A program that's as fast on any number of workers has a core for just as long as its work takes.
// So a job that was dropped or run twice would show, and so would an allocation that's misdated.
test "every job is done exactly once, in the time that its program is shown to have cores" (
  cores: Few,
  drawn: DrawnPrograms,
  policy: Policy,
  grace_ms: Percent,
) {
  settings = Settings { policy, grace: grace_ms * 100us, window: 3ms, trial_interval: 20ms }
  var programs = drawn.map(it => it.program())
  for edit program in programs {
    for edit phase in program.phases { phase.scaling = :listed([1.0]) }
  }

  for pid, outcome in run(Machine { cores, settings }, programs).outcomes {
    jobs = programs[pid].phases.flat_map(phase => phase.jobs)
    work = jobs.sum(job => job.micros()) + outcome.repeated.micros()

    // Each job's end, and each interruption's loss, is rounded to a microsecond.
    expect (outcome.running().micros() - work).abs() <= jobs.size + outcome.interruptions
    expect outcome.repeated <= programs[pid].redo * outcome.interruptions
  }
}
