// Counts the time that one program has lost by giving cores to trials, against the time that it has
// run.
//
// A program only starts workers at its safe points. So one that's short of cores at a safe point
// stays that way until the next, however soon the trial ends, and it's charged for the whole wait.

// Trials may cost a program one part in this many of its time.
const parts = 20

pub type Budget {
  // The program's last safe point, or none if it isn't running.
  at: Duration? = none,
  // The time that it had run by then, and how many microseconds of that were lost.
  ran: Duration = 0s,
  lost: F64 = 0.0,
  // The share of its speed that it has gone without since.
  pub readonly slowdown: F64 = 0.0,
  pub readonly longest_wait: Duration = 0s,
}
  claim @longest_wait >= 0s

pub fn Budget.new() -> Budget {
  claim result.ran == 0s and result.lost == 0.0 and result.at is none

  Budget {}
}

// How long the program has been running since its last safe point.
spec fn Budget.running_for(self, now: Duration) -> Duration { now - (@at else now) }

pub spec fn Budget.ran_by(self, now: Duration) -> Duration { @ran + @running_for(now) }

// Going without a share of its speed loses a program that share of the time, in microseconds.
pub spec fn Budget.lost_by(self, now: Duration) -> F64 {
  if @at is none or not (@slowdown > 0.0) { return @lost }
  @lost + @slowdown * F64(@running_for(now).micros())
}

// With this loss added, the program would have lost no more than 5% of the time that it has run.
pub spec fn Budget.can_lose(self, slowdown: F64, time: Duration, now: Duration) -> Bool {
  (@lost_by(now) + slowdown * F64(time.micros())) * 20.0 <= F64(@ran_by(now).micros())
}

// From now on the program is running, and is charged for going without this share of its speed.
pub spec fn Budget.is_charged(self, slowdown: F64, now: Duration) -> Bool {
  @at == now and identical(@slowdown, slowdown)
}

pub spec fn Budget.is_stopped(self) -> Bool { @at is none }

// Nothing was earned or written off at this moment.
pub spec fn Budget.carries_on_from(self, before: Budget, now: Duration) -> Bool {
  @ran == before.ran_by(now) and identical(@lost, before.lost_by(now))
}

// Records a safe point, after which the program goes without this share of its speed.
pub fn Budget.run(edit self, slowdown: F64, now: Duration) {
  claim @carries_on_from(old self, now) and @is_charged(slowdown, now)

  @stop(now)
  (@at, @slowdown) = (now, slowdown)
}

// Records that the program has stopped running. It earns nothing while it sleeps.
pub fn Budget.stop(edit self, now: Duration) {
  claim @carries_on_from(old self, now) and @is_stopped()

  wait = now - (@at.take() else return)
  @ran += wait
  if @slowdown > 0.0 { @lost += @slowdown * F64(wait.micros()) }
  @longest_wait = max(@longest_wait, wait)
}

// The longest that the program has gone without a safe point.
pub fn Budget.wait(self, now: Duration) -> Duration {
  claim result == max(@longest_wait, @running_for(now))

  @as_of(now).longest_wait
}

// Whether the program has earned enough to go without this share of its speed for so long.
pub fn Budget.covers(self, slowdown: F64, time: Duration, now: Duration) -> Bool {
  claim result == (slowdown == 0.0 or @can_lose(slowdown, time, now))

  // A program that's already over its budget gives up no more, however briefly. The odd figure and
  // the microsecond are for rounding.
  claim if result and 0.0 < slowdown <= 1.0 and time >= 0s and 0.0 <= @lost_by(now) <= 1e19 {
    @lost_by(now) <= F64(@ran_by(now).micros()) * 0.050_000_1 + 1.0
  }

  Budget { ran, lost, .. } = @as_of(now)
  slowdown == 0.0 or (lost + slowdown * F64(time.micros())) * F64(parts) <= F64(ran.micros())
}

// How long the program has run.
pub fn Budget.age(self, now: Duration) -> Duration { @as_of(now).ran }

// Whether that loss would leave it with half of what it has earned since it had run for `since`.
pub fn Budget.keeps_half(
  self,
  since: Duration,
  slowdown: F64,
  time: Duration,
  now: Duration,
) -> Bool {
  var rest = @as_of(now)
  rest.ran -= (rest.ran - since) / 2
  rest.covers(slowdown, time, now)
}

fn Budget.as_of(self, now: Duration) -> Budget {
  var budget = self
  budget.stop(now)
  budget
}

// How long a program has to run to earn what it lost by going without this share of its speed for
// so long.
pub fn time_to_repay(slowdown: F64, time: Duration) -> Duration {
  // A Duration stops at its largest value, which is as good as forever.
  (slowdown * F64(time.micros()) * F64(parts)).to_int_clamped() * 1us
}
