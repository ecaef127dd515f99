// A program's table outlasts the phase that it was measured in. These check that what it says of an
// earlier phase doesn't keep cores from a neighbor that would use them.
import corescale { Settings }
import simulation { Machine }
import workload { Law, Phase, Program }
import ./programs { no_trials, serial, varied_phase }
import ./steady { Scales }

test "a build that wakes to link doesn't keep the cores that it compiled on" {
  compile = varied_phase(250, 20ms)
  build = Program { name: "build", phases: [compile, varied_phase(3000, 20ms, serial, 1s)] }
  suite = Program {
    name: "tests",
    phases: [varied_phase(9000, 20ms, Law { serial: 0.03 })],
    arrives: 500ms,
  }

  outcomes = simulation.run(Machine { cores: 64 }, [build, suite]).outcomes

  // The suite takes a little over 8 s on 63 cores.
  expect outcomes[1].turnaround() <= 10s
  expect outcomes[0].cores_at(5s) <= 2
}

type HistoryScales = Scales where it is :perfectly | :well | :poorly | :not_at_all | :to_a_low_peak

type CoresTo64 = Int where 4 <= it <= 64
type EarlierJobs = Int where 1 <= it <= 400

// The machine's total speedup, 10 s after a program has woken beside a neighbor.
fn total_speedup(machine: Machine, earlier: Phase, later: Scales, neighbor: Scales) -> F64 {
  alone = simulation.run(machine, [Program { name: "p", phases: [earlier] }]).finished()
  work = [later, neighbor].map(it => {
    jobs = 800 * it.best_speedup(machine.cores).ceil().to_int_clamped(1)
    varied_phase(jobs, 20ms, it.law, 1s)
  })

  outcomes = simulation.run(machine, [
    Program { name: "p", phases: [earlier, work[0]] },
    Program { name: "neighbor", phases: [Phase { ..work[1], wait: 0s }], arrives: alone + 100ms },
  ]).outcomes

  // One moment might fall in a trial.
  var total = 0.0
  for sample in 0..100 {
    for pid in 0..2 {
      total += work[pid].scaling.speedup(outcomes[pid].cores_at(alone + 11s + sample * 20ms))
    }
  }

  total / 100.0
}

// A table is allowed to be a quarter out before it's cleared.
test "whatever a program did earlier, the machine soon does as much as if it were new" (
  cores: CoresTo64,
  earlier: (EarlierJobs, HistoryScales),
  later: HistoryScales,
  neighbor: HistoryScales,
  has_trials: Bool,
) {
  set_time_limit(120s)

  // Only a trial can find that a program scales better than it did, or a peak that it's past.
  if not has_trials and (Int(later) < Int(earlier.1) or later is :to_a_low_peak) { return }
  settings = if has_trials { Settings {} } else { no_trials }
  machine = Machine { cores, settings }
  unmeasured = Phase { jobs: [0s] }
  expect total_speedup(machine, varied_phase(earlier.0, 20ms, earlier.1.law), later, neighbor)
    >= 0.75 * total_speedup(machine, unmeasured, later, neighbor)
}
