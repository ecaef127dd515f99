// Turns a program's progress reports into rates, each taken over a window's worth of time on one
// number of workers.

// A time in which a program's number of workers didn't change.
pub data Stretch { workers: Size = 0, since: Duration = 0s }

// The rate is useful work per second.
pub data Measurement { workers: Size, rate: F64 }

type Tally { time: Duration = 0s, work: F64 = 0.0 }

fn Tally.plus(self, other: Tally) -> Tally {
  Tally { time: @time + other.time, work: @work + other.work }
}

pub type Meter {
  reported_at: Duration,
  // The stretch of the last report, and what it has done since it began or was last measured.
  stretch: Stretch = Stretch {},
  tally: Tally = Tally {},
  is_measured: Bool = false,
  // For each number of workers, the total of the stretches that were too short to measure.
  scraps: Map<Size, Tally> = Map(),
  // How many units of work its last measurement had.
  pub readonly units: F64 = 0.0,
}

pub fn Meter.new(now: Duration) -> Meter { Meter { reported_at: now } }

// Adds the work that was done since the last report, up to a moment in `stretch` or at its end.
pub inline fn Meter.add(
  edit self,
  work: Size,
  now: Duration,
  stretch: Stretch,
  window: Duration,
) -> Measurement? {
  require window > 0s

  from = replace(edit @reported_at, now)
  from_scraps = if stretch == @stretch { none } else { @begin(stretch, window) }

  // There's no telling how much of this work was done before the change.
  if stretch.since > from or stretch.workers == 0 { return from_scraps }
  @tally = @tally.plus(Tally { time: now - from, work: F64(work) })
  if @tally.time < window { return from_scraps }
  @is_measured = true
  @measure(stretch.workers, replace(edit @tally, Tally {}))
}

// Leaves the last stretch for a new one. Returns a measurement if the last was too short to have
// its own, but makes up a window with others on the same number of workers.
fn Meter.begin(edit self, stretch: Stretch, window: Duration) -> Measurement? {
  workers = replace(edit @stretch, stretch).workers
  tally = replace(edit @tally, Tally {})
  if replace(edit @is_measured, false) or tally.time == 0s { return none }
  edit total = @scraps.get_or_insert(workers, Tally {})
  total = total.plus(tally)
  if total.time < window { none } else { @measure(workers, total) }
}

// Smaller counts start again. Otherwise those that a program passes as it runs out of jobs would
// all be measured in the end, and crowd its table.
fn Meter.measure(edit self, workers: Size, tally: Tally) -> Measurement {
  @scraps.retain((count, _) => count > workers)
  @units = tally.work
  Measurement { workers, rate: tally.work / tally.time.float_seconds() }
}
