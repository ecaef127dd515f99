// Programs with a barrier after every few jobs, so that their workers change more often than once a
// window.
import corescale { Settings }
import workload { Law, Phase, Program, Scaling, varied_jobs }
import ./programs { choked, equal_split, no_trials, phase, run }
import ./steady { Length, Scales }

fn time_alone(take phases: List<Phase>, settings: Settings = Settings {}) -> Duration {
  run([Program { name: "p", phases }], settings).finished()
}

test "a solver with a barrier after every 16 jobs of 1 ms gets the machine, even if it sleeps" {
  (wait, most) = each((0s, 2600ms), (1ms, 5s))
  expect time_alone(List.filled(2000, phase(16, [1ms], wait: wait))) <= most
}

test "short phases of uneven jobs get the machine" {
  expect time_alone(List.filled(500, phase(60, [500us, 1ms, 1500us]))) <= 2900ms
}

test "a solver with short phases that gets slower with more cores is found out" {
  expect time_alone(List.filled(2000, phase(16, [1ms], choked))) <= 37s
}

type RoundLength = Length where it is :of_50us | :of_300us | :of_2ms | :of_15ms
type RoundScales = Scales where it is :perfectly | :poorly | :to_a_narrow_peak | :backwards

// What comes before each phase.
type Gap = nothing | short_sleep | long_sleep | serial_job
type RoundJobs = Int where 2 <= it <= 64

data Rounds { jobs: RoundJobs, length: RoundLength, is_even: Bool, gap: Gap }

// Enough rounds to take about this long on one core.
fn Rounds.phases(self, scales: Scales, work: Duration) -> List<Phase> {
  time = @length.time
  scaling = Scaling.law(scales.law)
  jobs = if @is_even { List.filled(@jobs, time) } else { varied_jobs(@jobs, time) }
  round: List<Phase> = match @gap {
    :nothing => [Phase { jobs, scaling }]
    :short_sleep => [Phase { jobs, scaling, wait: time }]
    :long_sleep => [Phase { jobs, scaling, wait: time * 20 }]
    :serial_job => [Phase { jobs: [time * 5] }, Phase { jobs, scaling }]
  }

  List.filled(work.micros() / (time * @jobs).micros(), round).flat_map(it => it)
}

fn time_asleep(phases: [Phase]) -> Duration { phases.sum(it => it.wait.micros()) * 1us }

// How long the program is awake if it has all of the best machine for it, with nothing to find out.
fn best_time_awake(phases: [Phase]) -> Duration {
  programs = [Program { name: "p", phases }]
  times = [1, 3, 16].map(cores => run(programs, equal_split, cores).finished())
  (times.min() else 0s) - time_asleep(phases)
}

// It's allowed the 15% that trials may cost, and a few windows and jobs to get started.
test "a program does about as well as on the best count for it, however short its phases" (
  rounds: Rounds,
  scales: RoundScales,
) {
  set_time_limit(120s)
  phases = rounds.phases(scales, 4s)
  expect time_alone(phases) - time_asleep(phases)
    <= best_time_awake(phases) * 115 / 100 + 100ms + rounds.length.time * 10
}

test "a solver that sleeps between short phases is noticed when it begins to scale" {
  phases =
    List.filled(125, phase(16, [1ms], choked, 1ms)) + List.filled(2500, phase(16, [1ms], wait: 1ms))

  // It takes 44.6 s on one core.
  expect time_alone(phases) <= 10s
}

// How long a program takes beside a test suite that gains a little from any core that it leaves.
fn time_beside_suite(take phases: List<Phase>, settings: Settings) -> Duration {
  suite = Phase { jobs: varied_jobs(4000, 20ms, 1), scaling: :law(Law { serial: 0.2 }) }
  programs = [Program { name: "p", phases }, Program { name: "tests", phases: [suite] }]
  run(programs, settings).outcomes[0].finished
}

test "a trial doesn't keep a solver from the cores that it released at a barrier" {
  phases = List.filled(3000, phase(60, [200us]))
  expect time_beside_suite(phases, Settings {}) <= time_beside_suite(phases, no_trials) * 115 / 100
}

// A trial starts workers when a job ends, so a phase needs a few more jobs than that.
test "a program that begins to scale gets its cores, however short its phases" (rounds: Rounds) {
  set_time_limit(120s)
  with_jobs = Rounds { ..rounds, jobs: max(rounds.jobs, 8) }
  early = with_jobs.phases(:backwards, 1s)
  late = with_jobs.phases(:perfectly, 16s)

  // It takes 16 s longer if it isn't noticed.
  expect time_alone(early + late) - time_asleep(early + late)
    <= best_time_awake(early) + best_time_awake(late) * 115 / 100 + 3s
}

// Who has the cores after each barrier is a matter of luck, so one run can be far from the mean.
test "trials cost a program with short phases little on average, beside one that takes its cores" {
  set_time_limit(120s)
  var total = 0.0, count = 0
  for jobs in [4, 16, 60] {
    for length in [Length.of_300us, :of_2ms] {
      for gap in [Gap.nothing, :short_sleep] {
        phases = Rounds { jobs, length, is_even: count % 3 != 0, gap }.phases(:perfectly, 12s)
        untried = time_beside_suite(phases, no_trials)
        total += time_beside_suite(phases, Settings {}).float_seconds() / untried.float_seconds()
        count += 1
      }
    }
  }

  expect total / F64(count) <= 1.05
}

test "a change in either direction is noticed, though serial jobs between phases don't show it" {
  rounds = Rounds { jobs: 8, length: :of_2ms, is_even: false, gap: :serial_job }
  (early, late) = each(
    (rounds.phases(:backwards, 1s), rounds.phases(:perfectly, 16s)),
    (rounds.phases(:perfectly, 1s), rounds.phases(:backwards, 16s)),
  )

  expect time_alone(early + late) <= best_time_awake(early) + best_time_awake(late) + 3s
}

// The suite takes the solver's cores while it sleeps, so it's short of them whenever it wakes.
test "a solver that keeps waking doesn't end every trial of a program that has begun to scale" {
  job = each(20ms, 200ms)
  late = Program {
    name: "late",
    phases: [phase(2000 / job.ms(), [job], choked), phase(100_000 / job.ms(), [job])],
  }

  solver = Program {
    name: "solver",
    phases: List.filled(20_000, phase(16, [1ms], Law { serial: 0.1 }, 2ms)),
  }

  suite = Program { name: "tests", phases: [phase(200_000, [1ms], Law { serial: 0.3 })] }
  expect run([late, solver, suite]).outcomes[0].finished <= 20s
}
