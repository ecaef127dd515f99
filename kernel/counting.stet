// Guesses how a host counts a program's work, which decides whether windows will do to measure it.
import ./batch { FullBatch }

// A window with fewer units of work than this is too much affected by their rounding.
const least_units = 8

type Guess =
  // Work is counted as it's done, and a window has enough units.
  | fine
  // The same, going by a batch of what was taken for a coarse unit. No work has been reported
  // since.
  | fine_after_coarse
  // Work is only counted as jobs end.
  | whole_jobs
  // Jobs that are partly done are counted, but a window has too few units.
  | coarse

pub type Counting {
  guess: Guess = :fine,
  // How many jobs have ended since work was last reported. It starts at one because a host may
  // report a job before its safe point.
  ended: Int = 1,
  // Whether any had ended for that last report.
  had_ended: Bool = true,
}

pub fn Counting.new() -> Counting { Counting {} }

pub fn Counting.by_whole_jobs() -> Counting { Counting { guess: :whole_jobs } }

pub fn Counting.is_whole_jobs(self) -> Bool { @guess is :whole_jobs }

pub fn Counting.is_coarse(self) -> Bool { @guess is :coarse }

pub fn Counting.needs_batches(self) -> Bool { @guess is :whole_jobs | :coarse }

pub fn Counting.end_jobs(edit self, count: Size) { @ended += count }

// Takes in a report of some work, which `follows_silence` if there was a window with none before
// it. Returns how many jobs have ended since the last such report.
pub fn Counting.see_report(edit self, work: Size, follows_silence: Bool) -> Int {
  ended = replace(edit @ended, 0)
  had_ended = replace(edit @had_ended, ended > 0)
  if not @needs_batches() {
    looks_whole = ended > 0 and (follows_silence or work <= ended)
    @guess = if looks_whole { :whole_jobs } else { :fine }
  } else if ended == 0 and not had_ended {
    // Work that keeps coming while no job ends is from jobs that are partly done.
    @guess = if work >= least_units { :fine } else { :coarse }
  }

  ended
}

// Takes in a window that was measured with this many units in it, while windows were thought to do.
pub fn Counting.see_window(edit self, units: F64) {
  if units >= F64(least_units) { return }
  @guess = if @guess is :fine_after_coarse { :coarse } else { :whole_jobs }
}

// Windows do if each has enough units, unless those come in whole jobs that are long, or are simply
// counted.
pub fn Counting.see_batch(edit self, batch: FullBatch, window: Duration) {
  has_enough_units = batch.measured.rate * window.float_seconds() >= F64(least_units)
  if not has_enough_units { return }
  if @guess is :coarse {
    @guess = :fine_after_coarse
  } else if batch.job_time <= window and batch.has_more_units_than_jobs {
    @guess = :fine
  }
}
