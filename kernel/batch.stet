// Measures a program over a batch of jobs, from one report with work in it to another. That's for
// one that only counts its jobs as they end, or counts its work in a coarse unit, so that a window
// holds a few jobs' work or none.
import ./ledger { Account }
import ./meter { Measurement }

// Jobs differ in length, and those that are under way at either end of a batch blur it. So does the
// time between a job's end and its report.
const least_jobs = 16
const jobs_per_worker = 2
const least_windows = 8

// The share by which a batch's rate can be out, which is about one job's worth.
pub const batch_error = 1.0 / F64(least_jobs)

// In a batch of work that isn't counted by the job, this many units stand for one.
const units_per_job = 2

// `from` is how many seconds the program's workers had run for when the batch began.
type Batch { workers: Size where it >= 1, from: F64, work: F64 = 0.0, jobs: Int = 0 }

// A batch that begins now, unless the program has no worker to measure.
fn next_batch(account: Account, now: Duration) -> Batch? {
  if account.workers == 0 { return none }
  Batch { workers: account.workers, from: account.worker_seconds(now) }
}

fn batch_size(workers: Size) -> Int { max(least_jobs, jobs_per_worker * workers) }

// How many jobs it counts for. A barrier's may have been counted twice, but if there are over three
// to a unit, it's the units that are scarce.
fn Batch.size(self, is_coarse: Bool) -> F64 {
  is_by_units = is_coarse or F64(@jobs) > @work * 3.0
  if is_by_units { @work / F64(units_per_job) } else { F64(@jobs) }
}

// A batch goes on with fewer workers through a barrier, since the jobs that end there did their
// work before it. So it does through a loan to a trial, or those could keep it from ever ending.
fn Batch.goes_on(self, account: Account, share: Size) -> Bool {
  if account.workers >= @workers { return account.workers == @workers }
  account.workers == 0 or account.workers == account.limit or (account.trial else share) == @workers
}

// What one report adds to a batch. If its unit `is_coarse`, its jobs say nothing of its work.
pub data Progress { work: Size, jobs: Int, is_coarse: Bool }

pub data FullBatch { measured: Measurement, job_time: Duration, has_more_units_than_jobs: Bool }

pub type BatchMeter {
  // The batch so far. With none, the next report of work begins one.
  open: Batch? = none,
  // How long the last batch took.
  pub readonly last_time: Duration where it >= 0s = 0s,
  // How long a job took in it on average, or the units that stood for one.
  pub readonly job_time: Duration = 0s,
}

pub fn BatchMeter.new() -> BatchMeter { BatchMeter {} }

// A meter that's as if it had just had a batch of jobs this long.
pub fn BatchMeter.expecting(job: Duration) -> BatchMeter {
  BatchMeter { last_time: job * jobs_per_worker }
}

// How long a batch's jobs would take on this many workers, if they took as long as the last one's.
pub fn BatchMeter.time_on(self, workers: Size) -> Duration {
  require workers >= 1

  @job_time * batch_size(workers) / workers
}

pub fn BatchMeter.break_off(edit self) { @open = none }

// A stall on several workers would pass for harm that the extra ones did.
pub fn BatchMeter.break_off_for_stall(edit self) {
  if @open is some(batch) and batch.workers > 1 { @open = none }
}

// Forgets the open batch, and how long the last one took.
pub fn BatchMeter.restart(edit self) { (@open, @last_time) = (none, 0s) }

// Adds a report from a program that would have `share` cores but for trials. If that ends a batch,
// whether or not it's full, the next begins there.
pub inline fn BatchMeter.add(
  edit self,
  progress: Progress,
  now: Duration,
  account: Account,
  share: Size,
  window: Duration,
) -> FullBatch? {
  var batch = try replace(edit @open, next_batch(account, now))
  if not batch.goes_on(account, share) { return none }
  batch.work += F64(progress.work)
  batch.jobs += progress.jobs
  jobs = batch.size(progress.is_coarse)

  // With fewer workers for some of the batch, this is how long it would have taken with all.
  worker_seconds = account.worker_seconds(now) - batch.from
  seconds = worker_seconds / F64(batch.workers)
  if jobs < F64(batch_size(batch.workers)) or seconds < (window * least_windows).float_seconds() {
    @open = batch
    return none
  }

  (@last_time, @job_time) = (in_time(seconds), in_time(worker_seconds / jobs))
  FullBatch {
    measured: Measurement { workers: batch.workers, rate: batch.work / seconds },
    job_time: @job_time,
    has_more_units_than_jobs: batch.work > F64(batch.jobs),
  }
}

// A Duration stops at its largest value, which is as good as forever.
pub fn in_time(seconds: F64) -> Duration { (seconds * 1e6).round().to_int_clamped(0) * 1us }
