// Counts the time that one program has lost by giving cores to trials, against the time that it has
// run.
//
// A program only starts workers at its safe points. So one that's short of cores at a safe point
// stays that way until the next, however soon the trial ends, and it's charged for the whole wait.

// Trials may cost a program one part in this many of its time.
const parts = 20

pub type Budget {
  // The program's last safe point, or none if it isn't running.
  at: Duration? = none,
  // The time that it had run by then, and how many microseconds of that were lost.
  ran: Duration = 0s,
  lost: F64 = 0.0,
  // The share of its speed that it has gone without since.
  pub readonly slowdown: F64 = 0.0,
  pub readonly longest_wait: Duration = 0s,
}
  claim @longest_wait >= 0s

pub fn Budget.new() -> Budget { Budget {} }

// Records a safe point, after which the program goes without this share of its speed.
pub fn Budget.run(edit self, slowdown: F64, now: Duration) {
  @stop(now)
  (@at, @slowdown) = (now, slowdown)
}

// Records that the program has stopped running. It earns nothing while it sleeps.
pub fn Budget.stop(edit self, now: Duration) {
  wait = now - (@at.take() else return)
  @ran += wait
  if @slowdown > 0.0 { @lost += @slowdown * F64(wait.micros()) }
  @longest_wait = max(@longest_wait, wait)
}

// The longest that the program has gone without a safe point.
pub fn Budget.wait(self, now: Duration) -> Duration { @as_of(now).longest_wait }

// Whether the program has earned enough to go without this share of its speed for so long.
pub fn Budget.covers(self, slowdown: F64, time: Duration, now: Duration) -> Bool {
  Budget { ran, lost, .. } = @as_of(now)
  slowdown == 0.0 or (lost + slowdown * F64(time.micros())) * F64(parts) <= F64(ran.micros())
}

fn Budget.as_of(self, now: Duration) -> Budget {
  var budget = self
  budget.stop(now)
  budget
}

// How long a program has to run to earn what it lost by going without this share of its speed for
// so long.
pub fn time_to_repay(slowdown: F64, time: Duration) -> Duration {
  // A Duration stops at its largest value, which is as good as forever.
  (slowdown * F64(time.micros()) * F64(parts)).to_int_clamped() * 1us
}
