// Tells a stall from a long job, by how long a program runs with no work reported.
import ./ledger { Account }

const windows_before_stall = 25

pub type StallWatch {
  // How long the program has run since work was last reported, up to `checked_at`.
  silence: Duration = 0s,
  checked_at: Duration = 0s,
  // The longest silence that has ended, in all of its run and since `forget_recent`.
  pub readonly longest: Duration = 0s,
  pub readonly longest_recent: Duration = 0s,
  pub readonly is_stalled: Bool = false,
}

pub fn StallWatch.new() -> StallWatch { StallWatch {} }

// Returns whether the program has just been found to have stalled, if it usually shows some
// progress within `usual`. A tick counts for a window at most, since a host that was held up
// couldn't report either.
pub fn StallWatch.tick(
  edit self,
  account: Account,
  now: Duration,
  window: Duration,
  usual: Duration,
) -> Bool {
  from = max(replace(edit @checked_at, now), account.steady_since)
  if account.workers > 0 { @silence += min(now - from, window) }
  is_too_long = @silence >= window * windows_before_stall and @silence >= usual * 2
  is_too_long and not replace(edit @is_stalled, true)
}

// Records a report of some work, which ends any stall. Returns how long the silence was.
pub fn StallWatch.end_silence(edit self, now: Duration) -> Duration {
  silence = replace(edit @silence, 0s)
  (@checked_at, @is_stalled) = (now, false)
  (@longest, @longest_recent) = (max(@longest, silence), max(@longest_recent, silence))
  silence
}

pub fn StallWatch.forget_recent(edit self) { @longest_recent = 0s }
