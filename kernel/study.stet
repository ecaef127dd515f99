// What has been learned about one program, which core count to try for it next, and whether it can
// afford that.
import ./budget { Budget, time_to_repay }
import ./floor { Floor }
import ./gauge { Gauge }
import ./ledger { Account }
import ./memory { Memory }
import ./meter { Measurement }
import ./profile { Profile }
import ./speedup { Curve, Table }

// Trials test what the program's ordinary running never shows: its rate on more cores, on fewer,
// and on just one, which all of its speedups depend on. Every other trial of more looks further, if
// the program has stopped gaining.
type Probe = more | fewer | further | baseline

const probes: [Probe; 4] = [:more, :fewer, :further, :baseline]

// One long job among many short ones leaves no gap in the safe points. But its worker is the last
// to stop, and until it ends, a program that's down to that worker can't grow again. So a trial of
// one core is priced as if a job this long were running.
const unseen_job = 10s

pub type Study {
  pub gauge: Gauge,
  pub table: Table = Table.new(),
  pub budget: Budget = Budget.new(),
  pub readonly memory: Memory,
  // Whether this run has been measured. A profile gives it a table before then.
  is_measured: Bool = false,
  // When the program's last trial ended, or else when it arrived. Paying for one puts this later.
  pub tried_at: Duration,
  next_probe: Size = 0,
  // How long it had run when a trial last looked past a plateau.
  looked_past_at: Duration = 0s,
  // The count of a trial that ran out of time, or couldn't start, for want of a safe point. Or else
  // a sleep ended it.
  pub unfinished: Size? = none,
  // A trial that a sleep ends is repeated, until the program has run for this long.
  repeats_until: Duration = 0s,
  // Its highest limit since its last trial.
  highest_limit: Size = 0,
  // Its planned share when no trial was last open.
  planned: Size = 0,
  // The cores that it would have but for trials, which is as much of that as its limit allows.
  pub share: Size = 0,
  // The largest share that a sleep or a lower limit has cut, since it last resumed.
  share_before_cut: Size = 0,
  // The cores that the open trial leaves it, if that's fewer.
  pub keeps: Size? = none,
  // The workers that a trial added, until the plan has let them stay or taken them back.
  pub readonly added: Size = 0,
  added_at: Duration = 0s,
  // How long it had run when it began to save for a trial of one core.
  saving_since: Duration? = none,
}

// A profile is only remembered until `start_from_profile` is called.
pub fn Study.new(now: Duration, profile: Profile? = none) -> Study {
  Study { gauge: Gauge.new(now), memory: Memory.new(profile), tried_at: now }
}

pub fn Study.start_from_profile(edit self, profile: Profile, total: Size) {
  @table = profile.table()
  if profile.expected_job(total) is some(length) { @gauge.expect_jobs(length) }
}

pub spec fn Study.keeping(self, keeps: Size?) -> Study { Study { ..self, keeps } }

pub spec fn Study.gauged(self, gauge: Gauge) -> Study { Study { ..self, gauge } }

// What a report brings.
pub type News = nothing | end_of_stall | measured(Finding)

pub data Finding {
  // How many cores the measurement shows a use for, if that has any bearing on the program's floor.
  useful_cores: Floor?,
  ends_trial: Bool,
}

// Learns from a report. The open trial `is_patient` if it's gathering cores to look past a plateau.
pub fn Study.learn(
  edit self,
  work: Size,
  now: Duration,
  account: Account,
  window: Duration,
  is_patient: Bool,
) -> News {
  Account { trial, limit, floor, .. } = account
  unmeasured: News = if @gauge.is_stalled() and work > 0 { :end_of_stall } else { :nothing }
  measurement = @gauge.add(work, now, account, @share, window) else return unmeasured
  if not @record(measurement, limit) { return unmeasured }
  useful_cores = @use_of_floor(measurement, floor.given)

  // A look past a plateau doesn't wait on for cores that the program no longer has jobs for.
  workers = measurement.workers
  has_run_out = trial is not none and is_patient and workers == limit > @share
  ends_trial = trial == workers or has_run_out

  // A trial of fewer cores keeps what's known about the peak, or the program would overshoot it
  // again.
  if ends_trial and workers > @share { @forget_slower_beyond(workers) }
  :measured(Finding { useful_cores, ends_trial })
}

// Stores a measurement of a program with this limit, or returns false if the table set it aside.
// The limit may have fallen since it was taken.
fn Study.record(edit self, measured: Measurement, limit: Size) -> Bool {
  Measurement { workers, rate } = measured
  is_guess = not @is_measured and @table.has_baseline()
  if is_guess and @gauge.counts_whole_jobs() and @table.fit_to(workers, rate) {
    @memory.fit_to(measured)
  }

  stays = workers == @share

  // A batch that ends as the jobs run out makes a program that scales poorly look far better.
  is_last_batch = workers > limit and @gauge.has_batches()
  if not is_last_batch {
    @memory.record(measured, stays, is_at_limit: workers >= limit)
  }

  if not @table.record(workers, rate, stays) { return false }
  if not replace(edit @is_measured, true) { @memory.time_first_jobs(@gauge.job_length(), measured) }

  // Only a trial shows that a profile promises too little, so the first isn't put off for batches.
  if is_guess { @tried_at -= @time_for_batches() }
  true
}

// A measurement on one core says nothing about the others.
fn Study.use_of_floor(self, measured: Measurement, floor: Floor) -> Floor? {
  if floor == 1 or measured.workers == 1 { return none }
  least_rate = measured.rate * (1.0 - @gauge.error())
  min(@table.enough_cores(measured.workers, least_rate) else floor, floor)
}

fn Study.forget_slower_beyond(edit self, cores: Size) {
  @table.forget_slower_beyond(cores)
  @memory.forget_slower_beyond(cores)
}

// The table that the program's gains are read off. A stall may turn out to be a long job, so it
// only stands in for what was measured, and doesn't clear it.
pub fn Study.current_table(self) -> Table {
  if @gauge.is_stalled() { @table.stalled() } else { @table }
}

// This is wanted after each measurement, so it avoids copying the table where it can.
pub fn Study.current_curve(self) -> Curve {
  if @gauge.is_stalled() { @table.stalled().curve() } else { @table.curve() }
}

// A trial before the first measurement would be priced by a guess, and could keep breaking it off.
pub fn Study.can_be_tried(self) -> Bool {
  @is_measured and @table.has_baseline() and not @gauge.is_stalled()
}

// A trial takes a batch or more, so a program that's measured by batches has them less often.
pub fn Study.due_at(self, interval: Duration) -> Duration {
  if @unfinished is none { @tried_at + interval + @time_for_batches() } else { @tried_at }
}

fn Study.time_for_batches(self) -> Duration { @gauge.batch_time() * 4 }

// Records the plan between two trials. If that moves any of the program's cores, its unfinished
// trial is dropped, so that repeating it doesn't keep holding up such moves.
pub fn Study.follow_plan(edit self, cores: Size, share: Size) {
  (@planned, @share) = (share, share)
  if cores == share { @added = 0 } else { @unfinished = none }
}

// Chooses a count other than `workers`, from 1 to `most`, or returns none if there's no other.
pub fn Study.next_trial(edit self, workers: Size, most: Size, now: Duration) -> Size? {
  require 1 <= @share <= most
  claim if result is some(count) { 1 <= count <= most and count != workers }
  claim @unfinished is none

  if @unfinished.take() is some(count) and 1 <= count <= most and count != workers { return count }

  for _ in 0..probes.size {
    count = match probes[@next_probe] {
      :further if @can_look_past(now) => {
        @looked_past_at = @budget.age(now)
        min(max(@useful_cores() * 2, 4), most)
      }
      :more | :further => @step_up(most)
      :fewer => max(@share - step(@share), 1)
      :baseline => 1
    }

    @next_probe = (@next_probe + 1) % probes.size
    if count != workers { return count }
  }

  none
}

// The most cores that are worth trying. The limit alone won't do, since that falls toward the end
// of each phase, and a trial can span many.
pub fn Study.reach(edit self, limit: Size) -> Size {
  max(replace(edit @highest_limit, limit), limit)
}

// Records the start of a trial that isn't a repeat.
pub fn Study.begin_trial(edit self, length: Duration, now: Duration) {
  @repeats_until = @budget.age(now) + length
}

// Records that the program has gone to sleep during a trial of this count.
pub fn Study.break_off_trial(edit self, count: Size, now: Duration) {
  if @budget.age(now) < @repeats_until { @unfinished = count }
}

// Cores stay where a trial leaves them, so steps from beyond the peak would go ever further past
// it.
fn Study.useful_cores(self) -> Size { @table.curve().peak().clamp(1, @share) }

pub fn Study.step_up(self, most: Size) -> Size {
  from = @useful_cores()
  min(from + step(from), most)
}

// Only a look past a plateau goes more than a step beyond the program's share.
pub fn Study.is_leap(self, count: Size) -> Bool { count > @share + step(@share) }

// There may be a cliff beyond a plateau. So the program has to have earned enough, since it last
// looked, to do no work at all for as long as the added workers may stay.
fn Study.can_look_past(self, now: Duration) -> Bool {
  price = time_to_repay(1.0, @return_time() * 2 + @gauge.batch_time())
  is_flat = @table.curve().is_flat_after(@useful_cores())
  is_flat and @budget.age(now) - @looked_past_at >= price
}

// A smaller step would be lost in the noise.
fn step(cores: Size) -> Size { max(cores / 4, 1) }

// Records that the program has started workers on `count` cores that a trial gave it, its own or
// another's, and has `workers` in all.
pub fn Study.grow_in_trial(edit self, count: Size, workers: Size, now: Duration) {
  if workers > @share {
    (@added, @added_at) = (min(@added + count, workers - @share), now)
  }
}

// Records that the program has stopped any workers beyond this many.
pub fn Study.limit_to(edit self, most: Size) {
  @highest_limit = max(@highest_limit, most)
  if most < @share {
    (@share_before_cut, @share) = (max(@share_before_cut, @share), most)
  }

  @added = min(@added, most - @share)
}

// Records that the program has woken, or has more jobs again. Returns how many cores it had before,
// less any that it's to give to the open trial.
pub fn Study.resume(edit self, limit: Size) -> Int {
  @share = max(@share, min(@planned, limit))
  loan = @planned - (@keeps else @planned)
  min(replace(edit @share_before_cut, 0), limit) - loan
}

// How long the program can be expected to take to stop a worker that a trial added. Asking for it
// might kill a job of any age. But if it had just one worker, all of its jobs began in the trial.
pub fn Study.return_time(self) -> Duration {
  if @share > 1 { @budget.longest_wait } else { 0s }
}

// How long a trial of this count can be expected to keep a lender's cores, beyond the usual time.
pub fn Study.loan_time(self, count: Size) -> Duration {
  @return_time() + @gauge.time_to_measure(count) * 3
}

// How many workers it isn't to be asked for yet.
pub fn Study.excused(self, now: Duration) -> Size {
  if @added > 0 and now < @added_at + @return_time() * 2 { @added } else { 0 }
}

pub fn Study.let_off(edit self) { (@keeps, @added) = (none, 0) }

// The share of its speed that the program loses by having only this many cores.
pub fn Study.slowdown(self, cores: Size) -> F64 {
  claim never panics
  claim terminates

  if cores >= @share { 0.0 } else { @table.slowdown(@share, cores) }
}

// A trial of one core is the dearest, and cheaper ones could spend the budget as fast as it's
// earned. So while the baseline is in doubt, half of what's earned is saved for that trial. A
// program whose floor holds more than one core has no such trial to save for.
pub fn Study.review_savings(edit self, account: Account, now: Duration) {
  is_saving = @table.is_baseline_in_doubt and account.floor.held == 1 and account.trial != 1
  @saving_since = if is_saving { @saving_since else @budget.age(now) } else { none }
}

fn Study.keeps_savings(self, slowdown: F64, time: Duration, now: Duration) -> Bool {
  @saving_since is not some(since) or @budget.keeps_half(since, slowdown, time, now)
}

// How much longer than usual a trial may last. A baseline that's in doubt is worth waiting for all
// but one of the workers to stop. A batch may be slower than the last, and a surprise takes two.
pub fn Study.overtime(self, count: Size, now: Duration) -> Duration {
  wait = if count == 1 and @table.is_baseline_in_doubt { @budget.wait(now) * 2 } else { 0s }
  wait + @gauge.time_to_measure(count) * 3
}

// The budget covers having only this many cores, for this long or longer.
pub spec fn Study.can_do_with(self, cores: Size, least: Duration, now: Duration) -> Bool {
  any time: Duration {
    time >= least and @budget.covers(@slowdown(cores), time, now)
  }
}

// Whoever gets the program's cores may take `return_time` to give them back.
pub fn Study.can_try(self, count: Size, return_time: Duration, now: Duration) -> Bool {
  claim if result and return_time >= 0s {
    @can_do_with(count, return_time + @budget.wait(now), now)
  }

  unseen = if count == 1 and not @table.is_baseline_in_doubt { unseen_job } else { 0s }
  time = @overtime(count, now) + return_time + max(@budget.wait(now), unseen)
  slowdown = @slowdown(count)
  @budget.covers(slowdown, time, now) and (count == 1 or @keeps_savings(slowdown, time, now))
}

// The borrower may take `return_time` to give the cores back. The program's own wait for a safe
// point comes on top, unless it's going without them already.
pub fn Study.can_lend(self, keeps: Size, return_time: Duration, now: Duration) -> Bool {
  claim if result { @can_do_with(keeps, return_time, now) }
  claim if result and @slowdown(keeps) > @budget.slowdown {
    @can_do_with(keeps, return_time + @budget.wait(now), now)
  }

  slowdown = @slowdown(keeps)
  wait = if slowdown > @budget.slowdown { @budget.wait(now) } else { 0s }
  time = return_time + wait
  @budget.covers(slowdown, time, now) and @keeps_savings(slowdown, time, now)
}

// Records that the program has passed on a core, and has this many left. If a trial had added it,
// the next trial waits until the harm that it did is paid for.
pub fn Study.give_back(edit self, cores: Size, now: Duration) {
  if @added == 0 { return }
  @added -= 1

  // With one core left, it may have lost a job that began in the trial.
  time = now - @added_at
  job = if cores == 1 { min(time, @budget.wait(now)) } else { 0s }
  @tried_at += max(time_to_repay(@table.harm(cores), time), time_to_repay(1.0, job))
}
