// Turns one program's reports into measurements, by windows or by batches as its way of counting
// needs, and watches for a stall.
import ./batch { BatchMeter, Progress, batch_error }
import ./counting { Counting }
import ./ledger { Account }
import ./meter { Measurement, Meter }
import ./stall { StallWatch }

pub type Gauge {
  counting: Counting = Counting.new(),
  windows: Meter,
  batches: BatchMeter = BatchMeter.new(),
  watch: StallWatch = StallWatch.new(),
}

pub fn Gauge.new(now: Duration) -> Gauge { Gauge { windows: Meter.new(now) } }

// Records that the program counted whole jobs of this length in an earlier run.
pub fn Gauge.expect_jobs(edit self, length: Duration) {
  (@counting, @batches) = (Counting.by_whole_jobs(), BatchMeter.expecting(length))
}

pub fn Gauge.has_batches(self) -> Bool { @counting.needs_batches() }

pub fn Gauge.counts_whole_jobs(self) -> Bool { @counting.is_whole_jobs() }

pub fn Gauge.is_stalled(self) -> Bool { @watch.is_stalled }

// How long its jobs take, if it counts whole ones. A batch misses any that came before it began.
pub fn Gauge.job_length(self) -> Duration? {
  if @counts_whole_jobs() { max(@batches.job_time, @watch.longest) } else { none }
}

// The share by which a measurement can be out for being a batch.
pub fn Gauge.error(self) -> F64 {
  if @has_batches() { batch_error } else { 0.0 }
}

// How long the program usually takes to show progress. That's the time of its last batch, or of its
// longest silence since.
fn Gauge.usual_time(self) -> Duration { max(@batches.last_time, @watch.longest_recent) }

pub fn Gauge.batch_time(self) -> Duration {
  if @has_batches() { @usual_time() } else { 0s }
}

// How long a batch can be expected to take on this many workers.
pub fn Gauge.time_to_measure(self, workers: Size) -> Duration {
  claim result >= 0s and (@has_batches() or result == 0s)
  claim never panics

  if not @has_batches() or workers == 0 { return 0s }
  max(@batches.time_on(workers), @usual_time())
}

pub fn Gauge.end_jobs(edit self, count: Size) { @counting.end_jobs(count) }

// Returns whether the program has just been found to have stalled.
pub fn Gauge.tick(edit self, account: Account, now: Duration, window: Duration) -> Bool {
  @watch.tick(account, now, window, @usual_time())
}

// Adds a report from a program that would have `share` cores but for trials. Returns a measurement
// if it completes one.
pub inline fn Gauge.add(
  edit self,
  work: Size,
  now: Duration,
  account: Account,
  share: Size,
  window: Duration,
) -> Measurement? {
  of_window = @windows.add(work, now, account.stretch_to(now), window)
  of_batch = if work > 0 { @add_work(work, now, account, share, window) } else { none }
  if @has_batches() { return of_batch }

  // No work at all may be a long job, a slow start or a hang, and only time can tell which.
  if of_window is none or @windows.units == 0.0 { return none }
  @counting.see_window(@windows.units)
  if not @has_batches() { return of_window }

  // Its first batch begins with its next report of work.
  @batches.break_off()
  of_batch
}

// To all but the windows, a report of no work is the same as no report.
inline fn Gauge.add_work(
  edit self,
  work: Size,
  now: Duration,
  account: Account,
  share: Size,
  window: Duration,
) -> Measurement? {
  // While windows will do, the usual time is just the last silence.
  if not @has_batches() {
    @batches.restart()
    @watch.forget_recent()
  }

  if @is_stalled() { @batches.break_off_for_stall() }
  silence = @watch.end_silence(now)
  jobs = @counting.see_report(work, follows_silence: silence >= window)
  if not @has_batches() { return none }
  progress = Progress { work, jobs, is_coarse: @counting.is_coarse() }
  full = try @batches.add(progress, now, account, share, window)
  @watch.forget_recent()
  @counting.see_batch(full, window)
  full.measured
}
