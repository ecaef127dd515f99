// What a trial can be expected to cost a program, and whether its budget covers that.
part of subject

// One long job among many short ones leaves no gap in the safe points. But its worker is the last
// to stop, and until it ends, a program that's down to that worker can't grow again. So a trial of
// one core is priced as if a job this long were running.
const unseen_job = 10s

// How long the program can be expected to take to stop a worker that a trial added. Asking for it
// might kill a job of any age. But if it had just one worker, all of its jobs began in the trial.
pub fn Subject.return_time(self) -> Duration {
  if @share.usable > 1 { @budget.longest_wait } else { 0s }
}

// How long a trial of this count can be expected to keep a lender's cores, beyond the usual time.
pub fn Subject.loan_time(self, count: Size) -> Duration {
  @return_time() + @study.gauge.time_to_measure(count) * 3
}

// How many workers it isn't to be asked for yet.
pub fn Subject.excused(self, now: Duration) -> Size {
  if @loans.borrowed > 0 and now < @loans.borrowed_at + @return_time() * 2 {
    @loans.borrowed
  } else {
    0
  }
}

// The share of its speed that the program loses by having only this many cores.
pub fn Subject.slowdown(self, cores: Size) -> F64 {
  claim never panics
  claim terminates

  if cores >= @share.usable { 0.0 } else { @study.table.slowdown(@share.usable, cores) }
}

// A trial of one core is the dearest, and cheaper ones could spend the budget as fast as it's
// earned. So while the baseline is in doubt, half of what's earned is saved for that trial. A
// program whose floor holds more than one core has no such trial to save for.
pub fn Subject.review_savings(edit self, account: Account, now: Duration) {
  is_saving = @study.table.is_baseline_in_doubt and account.floor.held == 1 and account.trial != 1
  @saving_since = if is_saving { @saving_since else @budget.age(now) } else { none }
}

fn Subject.keeps_savings(self, slowdown: F64, time: Duration, now: Duration) -> Bool {
  @saving_since is not some(since) or @budget.keeps_half(since, slowdown, time, now)
}

// How much longer than usual a trial may last. A baseline that's in doubt is worth waiting for all
// but one of the workers to stop. A batch may be slower than the last, and a surprise takes two.
pub fn Subject.overtime(self, count: Size, now: Duration) -> Duration {
  wait = if count == 1 and @study.table.is_baseline_in_doubt { @budget.wait(now) * 2 } else { 0s }
  wait + @study.gauge.time_to_measure(count) * 3
}

// The budget covers having only this many cores, for this long or longer.
pub spec fn Subject.can_do_with(self, cores: Size, least: Duration, now: Duration) -> Bool {
  any time: Duration {
    time >= least and @budget.covers(@slowdown(cores), time, now)
  }
}

// Whoever gets the program's cores may take `return_time` to give them back.
pub fn Subject.can_try(self, count: Size, return_time: Duration, now: Duration) -> Bool {
  claim if result and return_time >= 0s {
    @can_do_with(count, return_time + @budget.wait(now), now)
  }

  unseen = if count == 1 and not @study.table.is_baseline_in_doubt { unseen_job } else { 0s }
  time = @overtime(count, now) + return_time + max(@budget.wait(now), unseen)
  slowdown = @slowdown(count)
  @budget.covers(slowdown, time, now) and (count == 1 or @keeps_savings(slowdown, time, now))
}

// The borrower may take `return_time` to give the cores back. The program's own wait for a safe
// point comes on top, unless it's going without them already.
pub fn Subject.can_lend(self, left: Size, return_time: Duration, now: Duration) -> Bool {
  claim if result { @can_do_with(left, return_time, now) }
  claim if result and @slowdown(left) > @budget.slowdown {
    @can_do_with(left, return_time + @budget.wait(now), now)
  }

  slowdown = @slowdown(left)
  wait = if slowdown > @budget.slowdown { @budget.wait(now) } else { 0s }
  time = return_time + wait
  @budget.covers(slowdown, time, now) and @keeps_savings(slowdown, time, now)
}

// Records that the program has passed on a core, and has this many left. If a trial had added it,
// the next trial waits until the harm that it did is paid for.
pub fn Subject.give_back(edit self, cores: Size, now: Duration) {
  if @loans.borrowed == 0 { return }
  @loans.give_back_one()

  // With one core left, it may have lost a job that began in the trial.
  time = now - @loans.borrowed_at
  job = if cores == 1 { min(time, @budget.wait(now)) } else { 0s }
  @schedule.tried_at += max(time_to_repay(@study.table.harm(cores), time), time_to_repay(1.0, job))
}
