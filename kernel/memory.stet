// Chooses what a program's profile keeps of its run, which is all of it up to the first time that
// it's seen to change. Finding out that the profile that it was given is wrong is no such change.
//
// It has a table of its own. The one that gains are read off has to follow the program through
// every stall and phase, and this one is for the start of the next run.
import ./batch { in_time }
import ./meter { Measurement }
import ./profile { Profile }
import ./speedup { Table }

pub type Memory {
  table: Table = Table.new(),
  first_job: Duration? = none,
  // The count whose rate the table was scaled to fit.
  fitted_on: Size? = none,
  // The most workers that this run has been measured on.
  most_workers: Size = 0,
  // The most on which it has done what the table promises, up to the table's peak.
  borne_out: Size = 0,
  // The program has changed, so the rest of its run says nothing about the next one's start.
  is_closed: Bool = false,
}

pub fn Memory.new(given: Profile?) -> Memory {
  Memory { table: given?.table() else Table.new(), first_job: given?.first_job }
}

pub fn Memory.profile(self) -> Profile? {
  if @table.has_baseline() { Profile.new(@table, @first_job) } else { none }
}

pub fn Memory.fit_to(edit self, measured: Measurement) {
  if @table.fit_to(measured.workers, measured.rate) { @fitted_on = measured.workers }
}

// Records how long the jobs took up to the run's first measurement, if they're counted whole.
pub fn Memory.time_first_jobs(edit self, job: Duration?, measured: Measurement) {
  drag = @table.drag(measured.workers, measured.rate)
  @first_job = job.map(it => in_time(it.float_seconds() / drag))
}

// The program `stays` on this many workers if that's its planned share.
pub fn Memory.record(edit self, measured: Measurement, stays: Bool, is_at_limit: Bool) {
  Measurement { workers, rate } = measured
  if @is_closed { return }
  @most_workers = max(@most_workers, workers)
  if @table.is_cleared_by(workers, rate, stays) {
    // It's the baseline that was wrong, and not the rest.
    if workers == 1 and @table.is_baseline_in_doubt {
      @table = @table.with_baseline(rate)
      return
    }

    @is_closed = workers <= @borne_out or workers == @fitted_on or @table.has_measured(workers)
    if @is_closed { return }
    (@borne_out, @fitted_on) = (0, none)
  }

  is_left_out = (is_at_limit and @would_crowd(workers, rate)) or @would_blur(workers, rate)
  if not is_left_out and not @table.record(workers, rate, stays) { return }
  if @borne_out < workers <= @table.curve().peak() and @table.bears_out(workers, rate) {
    @borne_out = workers
  }
}

// A program that's running out of jobs passes every count, and those would push out the points that
// its next run needs. So only powers of two are kept, as on the way up, and only if there's room.
fn Memory.would_crowd(self, workers: Size, rate: F64) -> Bool {
  has_room = @table.has_room_for(workers)
  if workers < @most_workers { return not has_room or not workers.is_power_of_two() }
  not has_room and workers < @table.most_cores() and @table.bears_out(workers, rate)
}

// A fit rests on one batch, whose noise would get into every point that's stored after it, and add
// up from run to run. So a fitted table only takes what's past its last point, or far from it.
fn Memory.would_blur(self, workers: Size, rate: F64) -> Bool {
  @fitted_on is not none
    and workers <= @table.most_cores()
    and not @table.is_far_from(workers, rate)
}

pub fn Memory.forget_slower_beyond(edit self, cores: Size) {
  if not @is_closed { @table.forget_slower_beyond(cores) }
}
