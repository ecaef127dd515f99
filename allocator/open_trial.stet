// The trial that's open, and the ways in which it ends.
part of corescale

// The report that spans a change of workers is left out, and a surprise has to be measured twice.
// Each measurement takes two reports, if they come a little less than a window apart.
const windows_per_trial = 5

fn Settings.usual_trial(self) -> Duration { @window * windows_per_trial + @trial_timeout }

// If the program is waiting to start more workers, `waits_with` is how many it has until then.
// `patience` is how much of its time is for gathering the cores for a look past a plateau.
type OpenTrial { pid: Pid, ends: Duration, patience: Duration, waits_with: Size? = none }

// Whether the program is on a trial that has extra time to gather its cores.
fn Allocator.is_patient(self, slot: Size) -> Bool {
  @ledger.accounts[slot].trial is not none and @trial is some(trial) and trial.patience > 0s
}

// A trial of more cores that's still waiting for a safe point is repeated, and not extended. That
// way, a long job doesn't hold up other programs' trials, or moves that the margin calls for.
fn Allocator.time_out(edit self, trial: OpenTrial) {
  proved require @trial == trial
  claim @trial is none and has_same_workers(old @ledger, @ledger)
  claim asks_with_grace(old @ledger, @ledger, @now)
  claim if @may_be_tried(trial.pid) {
    trial.waits_with == (old self).status(trial.pid)?.workers
      or (@settings.trial_interval is some(interval) and interval <= 0s)
  }

  slot = @slots[trial.pid]
  Account { workers, trial: count, .. } = @ledger.accounts[slot]
  @end_trial(slot)
  if trial.waits_with == workers { @subjects[slot].schedule.unfinished = count }
}

// A trial holds its cores against the margin, and a newcomer shouldn't wait more than the usual
// time for them. A trial of one core holds none to spare.
fn Allocator.end_long_trial(edit self) {
  claim may_end_trial(old self, self)

  trial = @trial else return
  slot = @slots[trial.pid]
  if trial.ends > @now + @settings.usual_trial() and @ledger.accounts[slot].trial != 1 {
    @end_trial(slot)
  }
}

// The most cores that a program could have while this trial is open. If it's the one on trial,
// those can only be free ones.
fn Allocator.cores_within_reach(self, slot: Size, trial: OpenTrial) -> Int {
  tried = @ledger.accounts[@slots[trial.pid]]
  if @ledger.accounts[slot].trial is some(count) { return min(tried.cores + @ledger.free, count) }
  @most_cores_for(slot) - (tried.cores - tried.kept())
}

// Ends a program's trial, if it's on one.
fn Allocator.end_trial(edit self, slot: Size) {
  claim has_same_workers(old @ledger, @ledger) and @trial?.pid != @ledger.accounts[slot].pid
  claim every other, was in old @ledger.accounts {
    identical(@ledger.accounts[other], Account { ..was, trial: @ledger.accounts[other].trial })
  }

  if @ledger.accounts[slot].trial is none { return }
  @ledger.set_trial(slot, none)
  @subjects[slot].schedule.tried_at = @now
  @trial = none
}
