// What the tests in this folder share: programs to run, ways to simulate them, and ways to look at
// what happened.
import random

import corescale { Floor, Profile, Settings }
import simulation { Machine, Outcome, Run }
import workload { Law, Phase, Program, varied_jobs }

pub const no_trials = Settings { trial_interval: none }
pub const equal_split = Settings { policy: :equal_split }

pub const serial = Law { serial: 1.0 }

// Each extra core makes the program slower.
pub const choked = Law { serial: 1.0, crosstalk: 0.1 }

pub fn around(mean: Duration) -> [Duration; 3] { [mean / 2, mean, mean * 3 / 2] }

pub const tenths = around(100ms)
pub const two_seconds: [Duration; 3] = [1100ms, 2s, 2900ms]

// The lengths are taken in turn.
pub fn phase(jobs: Size, lengths: [Duration], law: Law = Law {}, wait: Duration = 0s) -> Phase {
  Phase { jobs: List.filled_by(jobs, i => lengths[i % lengths.size]), scaling: :law(law), wait }
}

pub fn varied_phase(jobs: Size, mean: Duration, law: Law = Law {}, wait: Duration = 0s) -> Phase {
  Phase { jobs: varied_jobs(jobs, mean), scaling: :law(law), wait }
}

// Unless `redo` is shorter, an interrupted job starts over, as a killed compiler does.
pub fn program(
  take phases: List<Phase>,
  profile: Profile? = none,
  floor: Floor = 1,
  arrives: Duration = 0s,
  redo: Duration = 1h,
) -> Program {
  Program { name: "p", phases, arrives, redo, profile, floor }
}

// Programs that arrive at different times, may sleep, and may scale backwards.
pub fn drawn_crowd(
  edit rng: random.Rng,
  most_programs: Int = 5,
  most_jobs: Int = 400,
) -> List<Program> {
  List.filled_by(rng.between(1, most_programs), _ => {
    phases = List.filled_by(rng.between(1, 3), _ => Phase {
      jobs: varied_jobs(rng.between(1, most_jobs), rng.between(1, 12).pow(2) * 1ms),
      scaling: :law(Law { serial: rng.float().powi(3), crosstalk: rng.float().powi(4) / 10.0 }),
      wait: rng.below(2) * 30ms,
    })

    Program { name: "p", phases, arrives: rng.below(1000) * 1ms }
  })
}

pub fn run(programs: [Program], settings: Settings = Settings {}, cores: Int = 16) -> Run {
  simulation.run(Machine { cores, settings }, programs)
}

pub fn run_alone(
  take phases: List<Phase>,
  profile: Profile? = none,
  settings: Settings = Settings {},
  cores: Int = 16,
) -> Outcome {
  run([program(phases, profile)], settings, cores).outcomes[0]
}

// The time from a program's arrival to its finish, to the nearest millisecond.
pub fn turnaround_ms(outcome: Outcome) -> Int { (outcome.turnaround() + 500us).ms() }

// Each program's time from its arrival to its finish, to the nearest tenth of a second.
pub fn turnarounds(ran: Run) -> List<Duration> {
  ran.outcomes.map(it => (it.turnaround() + 50ms).ms() / 100 * 100ms)
}

pub fn cores_at(ran: Run, time: Duration) -> List<Int> { ran.outcomes.map(it => it.cores_at(time)) }

pub fn fewest_cores(outcome: Outcome, from: Duration, to: Duration) -> Size {
  var fewest = outcome.cores_at(from)
  for share in outcome.allocation {
    if from <= share.from <= to { fewest = min(fewest, share.cores) }
  }

  fewest
}

// The highest speedup that a profile promises, in thousandths.
pub fn promise(profile: Profile?) -> Int {
  (profile?.speedups() else []).map(it => it.speedup).max() else 0
}
