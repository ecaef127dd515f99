// Turns a program's progress reports into rates, each taken over a window in which its number of
// workers didn't change.

pub type Meter { start: Duration, reported_at: Duration, work: F64 = 0.0 }

pub fn Meter.new(now: Duration) -> Meter { Meter { start: now, reported_at: now } }

// Adds the work that was done since the last report, by workers whose number last changed at
// `steady_since`. Returns the work per second if that completes a window.
pub fn Meter.add(
  edit self,
  work: Size,
  now: Duration,
  steady_since: Duration,
  window: Duration,
) -> F64? {
  require window > 0s

  // There's no telling how much of this work was done before the change.
  if steady_since > @reported_at {
    self = Meter.new(now)
    return none
  }

  if steady_since > @start { self = Meter.new(@reported_at) }
  @reported_at = now
  @work += F64(work)
  if now - @start < window { return none }
  rate = @work / (now - @start).float_seconds()
  self = Meter.new(now)
  rate
}
