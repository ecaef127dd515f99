// Describes the programs that a simulation runs. The allocator is never shown any of this but a
// profile and a floor. It has to find out how a program scales by measuring it.

pub module

import random

import ./corescale { Floor, Profile }

pub data Program {
  name: Text,
  phases: List<Phase>,
  arrives: Duration = 0s,
  // An interrupted job goes back in the queue, and has to repeat up to this much of its work.
  redo: Duration = 1ms,
  // What an earlier run learned, which the program is admitted with.
  profile: Profile? = none,
  // How many of its cores it keeps, once it has them, unless it gains nothing from them.
  floor: Floor = 1,
} where not phases.is_empty() and arrives >= 0s and redo >= 0s

// A batch of jobs, which workers take in order. It must be finished before the next phase begins.
pub data Phase {
  // How long each job takes when the program has one worker.
  jobs: List<Duration>,
  scaling: Scaling = :law(Law {}),
  // How long the program sleeps before this phase.
  wait: Duration = 0s,
} where not jobs.is_empty() and jobs.all(job => job >= 0s) and wait >= 0s

// How much faster a phase really runs with more workers.
pub type Scaling =
  | law(Law)
  // The speedups with two workers, with three, and so on. The last one holds for any more.
  | listed(Listed)

// The universal scalability law. `serial` is the share of the work that's done under a lock, and
// `crosstalk` is the share that each pair of workers adds by keeping each other up to date. With no
// crosstalk, this is Amdahl's law.
pub data Law { serial: Fraction = 0.0, crosstalk: Fraction = 0.0 }

pub type Fraction = F64 where 0.0 <= it <= 1.0
pub type Listed = List<F64> where it.all(speedup => speedup > 0.0 and speedup.is_finite())

pub fn Scaling.speedup(self, workers: Int) -> F64 {
  require workers >= 1

  n = F64(workers)
  match self {
    :law(law) => n / (1.0 + law.serial * (n - 1.0) + law.crosstalk * n * (n - 1.0))
    :listed(speedups) => speedups.first_items(workers - 1).last() else 1.0
  }
}

// Makes jobs that each take from half to one and a half times `mean`. A seed always gives the same.
pub fn varied_jobs(count: Size, mean: Duration, seed: u64 = 0) -> List<Duration> {
  require mean >= 0s

  var rng = random.new(seed)
  List.filled_by(count, _ => mean / 2 + rng.below(mean.micros() + 1) * 1us)
}
