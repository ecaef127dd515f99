// When a program's next trial is due, and of what kind. An `age` is how long the program has run,
// which leaves out its sleeps.

// Trials test what the program's ordinary running never shows: its rate on more cores, on fewer,
// and on just one, which all of its speedups depend on. Every other trial of more looks further, if
// the program has stopped gaining.
pub type Probe = more | fewer | further | baseline

pub const probes: [Probe; 4] = [:more, :fewer, :further, :baseline]

pub type Schedule {
  // When the program's last trial ended, or else when it arrived. Paying for one puts this later.
  pub tried_at: Duration,
  // The count of a trial that's to be repeated. It ran out of time, or couldn't start, for want of
  // a safe point. Or else a sleep ended it.
  pub unfinished: Size? = none,
  // The program's age when a trial last looked past a plateau.
  pub looked_past_at: Duration = 0s,
  // A trial that a sleep ends is repeated, until the program is this old.
  repeats_until: Duration = 0s,
  next_probe: Size = 0,
  // Its highest limit since its last turn.
  highest_limit: Size = 0,
}

pub fn Schedule.new(now: Duration) -> Schedule { Schedule { tried_at: now } }

pub fn Schedule.take_probe(edit self) -> Probe {
  probes[replace(edit @next_probe, (@next_probe + 1) % probes.size)]
}

pub fn Schedule.see_limit(edit self, limit: Size) { @highest_limit = max(@highest_limit, limit) }

// Records that the program is having its turn, and returns the most cores that are worth trying.
// The limit alone won't do, since that falls toward the end of each phase, and a trial can span
// many.
pub fn Schedule.take_turn(edit self, limit: Size, now: Duration) -> Size {
  @tried_at = now
  max(replace(edit @highest_limit, limit), limit)
}

pub fn Schedule.begin_trial(edit self, length: Duration, age: Duration) {
  @repeats_until = age + length
}

pub fn Schedule.break_off_trial(edit self, count: Size, age: Duration) {
  if age < @repeats_until { @unfinished = count }
}
