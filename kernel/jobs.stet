// Measures a program that only counts its jobs as they end, or counts its work in a coarse unit,
// and tells a long job from a stall.
//
// A window says little about such a program, since it holds a few jobs' work or none. So it's
// measured over a batch of jobs instead, from one report with work in it to another.
import ./ledger { Account }
import ./meter { Measurement }

// Jobs differ in length, and those that are under way at either end of a batch blur it. So does the
// time between a job's end and its report.
const least_jobs = 16
const jobs_per_worker = 2
const least_windows = 8

// A window with fewer units of work than this is too much affected by their rounding.
pub const least_units = 8

// In a batch of work that isn't counted by the job, this many units stand for one.
const units_per_job = 2

const windows_before_stall = 25

// `from` is how many seconds the program's workers had run for when the batch began.
type Batch { workers: Size, from: F64, work: F64 = 0.0, jobs: Int = 0 }

fn batch_size(workers: Size) -> Int { max(least_jobs, jobs_per_worker * workers) }

// How many jobs it counts for. A barrier's may have been counted twice, but if there are over three
// to a unit, it's the units that are scarce.
fn Batch.size(self, is_partial: Bool) -> F64 {
  is_by_units = is_partial or F64(@jobs) > @work * 3.0
  if is_by_units { @work / F64(units_per_job) } else { F64(@jobs) }
}

// A batch goes on with fewer workers through a barrier, since the jobs that end there did their
// work before it. So it does through a loan to a trial, or those could keep it from ever ending.
fn Batch.goes_on(self, account: Account, share: Size) -> Bool {
  if account.workers >= @workers { return account.workers == @workers > 0 }
  account.workers == 0 or account.workers == account.limit or (account.trial else share) == @workers
}

pub type JobMeter {
  // The batch so far, unless windows will do for the program.
  batch: Batch? = none,
  // Its batches are for a coarse unit, since it has been seen to count jobs that are partly done.
  is_partial: Bool = false,
  // How many jobs have ended since work was last reported, and whether any had before that report.
  // It starts at one because a host may report a job before its safe point.
  ended: Int = 1,
  had_ended: Bool = true,
  // How long it has run since work was last reported, up to `checked_at`.
  silence: Duration = 0s,
  checked_at: Duration = 0s,
  // How long its last batch took, or its longest silence since. With no batch, its last silence.
  span: Duration where it >= 0s = 0s,
  // How long a job took in its last batch on average, or the units that stood for one.
  job_time: Duration = 0s,
  longest_silence: Duration = 0s,
  pub readonly is_stalled: Bool = false,
}

pub fn JobMeter.new() -> JobMeter { JobMeter {} }

// The meter of a program that counted whole jobs in an earlier run, as if it had just had a batch
// of jobs this long. Its first real one begins with its first report.
pub fn JobMeter.expecting(job: Duration) -> JobMeter {
  JobMeter { batch: Batch { workers: 0, from: 0.0 }, span: job * jobs_per_worker }
}

// How long its jobs take, if it counts whole ones. A batch misses any that came before it began.
pub fn JobMeter.job_length(self) -> Duration? {
  if @counts_whole_jobs() { max(@job_time, @longest_silence) } else { none }
}

pub fn JobMeter.has_batches(self) -> Bool { @batch is not none }

pub fn JobMeter.counts_whole_jobs(self) -> Bool { @has_batches() and not @is_partial }

// The share by which a measurement can be out for being a batch, which is about one job's worth.
pub fn JobMeter.error(self) -> F64 {
  if @has_batches() { 1.0 / F64(least_jobs) } else { 0.0 }
}

// The first batch begins with the next report of work.
pub fn JobMeter.begin_batches(edit self) { @batch = Batch { workers: 0, from: 0.0 } }

pub fn JobMeter.batch_time(self) -> Duration {
  if @batch is none { 0s } else { @span }
}

// How long a batch would take on this many workers, if its jobs took as long as the last batch's.
pub fn JobMeter.time_to_measure(self, workers: Size) -> Duration {
  claim result >= 0s and (@has_batches() or result == 0s)
  claim never panics

  if @batch is none or workers == 0 { return 0s }
  max(@job_time * batch_size(workers) / workers, @span)
}

pub fn JobMeter.end_jobs(edit self, count: Size) { @ended += count }

// Returns whether the program has just been found to have stalled. A tick counts for a window at
// most, since a host that was held up couldn't report either.
pub fn JobMeter.tick(edit self, account: Account, now: Duration, window: Duration) -> Bool {
  from = max(replace(edit @checked_at, now), account.steady_since)
  if account.workers > 0 { @silence += min(now - from, window) }
  @silence >= max(window * windows_before_stall, @span * 2) and not replace(edit @is_stalled, true)
}

// Adds the work that was done since the last report, by a program that would have `share` cores but
// for trials. A report of none is the same as no report.
pub fn JobMeter.add(
  edit self,
  work: Size,
  now: Duration,
  account: Account,
  share: Size,
  window: Duration,
) -> Measurement? {
  if work == 0 { return none }
  (ended, silence) = (replace(edit @ended, 0), replace(edit @silence, 0s))
  was_stalled = replace(edit @is_stalled, false)
  (@checked_at, @span) = (now, max(@batch_time(), silence))
  @longest_silence = max(@longest_silence, silence)

  // Work that keeps coming while no job ends is from jobs that are partly done.
  if not replace(edit @had_ended, ended > 0) and ended == 0 {
    @is_partial = true
    if work >= least_units { @batch = none }
  }

  if @batch is none {
    @is_partial = false
    looks_whole = ended > 0 and (silence >= window or work <= ended)
    if not looks_whole { return none }
  }

  next = Batch { workers: account.workers, from: account.worker_seconds(now) }
  var batch = replace(edit @batch, next) else return none

  // A stall on several workers would pass for harm that the extra ones did.
  if (was_stalled and batch.workers > 1) or not batch.goes_on(account, share) { return none }
  batch.work += F64(work)
  batch.jobs += ended
  jobs = batch.size(@is_partial)

  // With fewer workers for some of the batch, this is how long it would have taken with all.
  seconds = (next.from - batch.from) / F64(batch.workers)
  if jobs < F64(batch_size(batch.workers)) or seconds < (window * least_windows).float_seconds() {
    @batch = batch
    return none
  }

  @span = in_time(seconds)
  @job_time = in_time((next.from - batch.from) / jobs)

  // Windows do if each has enough units, unless those come in whole jobs that are long, or are
  // simply counted.
  rate = batch.work / seconds
  is_smooth = @is_partial or (@job_time <= window and batch.work > F64(batch.jobs))
  if is_smooth and rate * window.float_seconds() >= F64(least_units) { @batch = none }
  Measurement { workers: batch.workers, rate }
}

// A Duration stops at its largest value, which is as good as forever.
pub fn in_time(seconds: F64) -> Duration { (seconds * 1e6).round().to_int_clamped(0) * 1us }
