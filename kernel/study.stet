// What has been learned about how one program scales.
import ./floor { Floor }
import ./gauge { Gauge }
import ./memory { Memory }
import ./meter { Measurement }
import ./profile { Profile }
import ./speedup { Curve, Table }

pub type Study {
  pub gauge: Gauge,
  pub table: Table = Table.new(),
  pub readonly memory: Memory,
  // Whether this run has been measured. A profile gives it a table before then.
  is_measured: Bool = false,
}

// A profile is only remembered until `start_from_profile` is called.
pub fn Study.new(now: Duration, profile: Profile? = none) -> Study {
  Study { gauge: Gauge.new(now), memory: Memory.new(profile) }
}

pub fn Study.start_from_profile(edit self, profile: Profile, total: Size) {
  @table = profile.table()
  if profile.expected_job(total) is some(length) { @gauge.expect_jobs(length) }
}

pub spec fn Study.gauged(self, gauge: Gauge) -> Study { Study { ..self, gauge } }

// Whether all that the table says is from a profile.
pub fn Study.is_guess(self) -> Bool { not @is_measured and @table.has_baseline() }

// Stores a measurement of a program with this limit, or returns false if the table set it aside.
// The limit may have fallen since it was taken. The program `stays` on this many workers if that's
// its planned share.
pub fn Study.record(edit self, measured: Measurement, limit: Size, stays: Bool) -> Bool {
  Measurement { workers, rate } = measured
  if @is_guess() and @gauge.counts_whole_jobs() and @table.fit_to(workers, rate) {
    @memory.fit_to(measured)
  }

  // A batch that ends as the jobs run out makes a program that scales poorly look far better.
  is_last_batch = workers > limit and @gauge.has_batches()
  if not is_last_batch {
    @memory.record(measured, stays, is_at_limit: workers >= limit)
  }

  if not @table.record(workers, rate, stays) { return false }
  if not replace(edit @is_measured, true) { @memory.time_first_jobs(@gauge.job_length(), measured) }
  true
}

// How much of its floor a measurement shows the program to have a use for. One on a single core
// says nothing about that.
pub fn Study.use_of_floor(self, measured: Measurement, floor: Floor) -> Floor? {
  if floor == 1 or measured.workers == 1 { return none }
  least_rate = measured.rate * (1.0 - @gauge.error())
  min(@table.enough_cores(measured.workers, least_rate) else floor, floor)
}

pub fn Study.forget_slower_beyond(edit self, cores: Size) {
  @table.forget_slower_beyond(cores)
  @memory.forget_slower_beyond(cores)
}

// The table that the program's gains are read off. A stall may turn out to be a long job, so it
// only stands in for what was measured, and doesn't clear it.
pub fn Study.current_table(self) -> Table {
  if @gauge.is_stalled() { @table.stalled() } else { @table }
}

// This is wanted after each measurement, so it avoids copying the table where it can.
pub fn Study.current_curve(self) -> Curve {
  if @gauge.is_stalled() { @table.stalled().curve() } else { @table.curve() }
}

// A trial before the first measurement would be priced by a guess, and could keep breaking it off.
pub fn Study.can_be_tried(self) -> Bool {
  @is_measured and @table.has_baseline() and not @gauge.is_stalled()
}
