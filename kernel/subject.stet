// One program as the subject of trials: what's known of it, which count to try for it next, and
// what it has lent and borrowed. pricing.stet works out whether it can afford a trial.
part pricing

import ./budget { Budget, time_to_repay }
import ./floor { Floor }
import ./gauge { Gauge }
import ./ledger { Account }
import ./loans { Loans }
import ./schedule { Schedule, probes }
import ./share { PlannedShare }
import ./study { Study }

pub type Subject {
  pub study: Study,
  pub schedule: Schedule,
  pub readonly share: PlannedShare = PlannedShare.new(),
  pub loans: Loans = Loans.new(),
  pub budget: Budget = Budget.new(),
  // How long it had run when it began to save for a trial of one core.
  saving_since: Duration? = none,
}

pub fn Subject.new(take study: Study, now: Duration) -> Subject {
  Subject { study, schedule: Schedule.new(now) }
}

pub spec fn Subject.lending(self, down_to: Size?) -> Subject {
  Subject { ..self, loans: @loans.lending(down_to) }
}

pub spec fn Subject.gauged(self, gauge: Gauge) -> Subject {
  Subject { ..self, study: @study.gauged(gauge) }
}

// What a report brings.
pub type News = nothing | end_of_stall | measured(Finding)

pub data Finding {
  // How many cores the measurement shows a use for, if that has any bearing on the program's floor.
  useful_cores: Floor?,
  ends_trial: Bool,
}

// Learns from a report. The program `is_patient` if its trial is gathering cores to look past a
// plateau.
//
// Every report comes this way, so this and the gauge's steps are inline.
pub inline fn Subject.learn(
  edit self,
  work: Size,
  now: Duration,
  account: Account,
  window: Duration,
  is_patient: Bool,
) -> News {
  unmeasured: News = if @study.gauge.is_stalled() and work > 0 { :end_of_stall } else { :nothing }
  measured = @study.gauge.add(work, now, account, @share.usable, window) else return unmeasured
  (workers, was_guess) = (measured.workers, @study.is_guess())
  if not @study.record(measured, account.limit, stays: workers == @share.usable) {
    return unmeasured
  }

  useful_cores = @study.use_of_floor(measured, account.floor.given)

  // Only a trial shows that a profile promises too little, so the first isn't put off for batches.
  if was_guess { @schedule.tried_at -= @time_for_batches() }

  // A look past a plateau doesn't wait on for cores that the program no longer has jobs for.
  has_run_out = is_patient and workers == account.limit > @share.usable
  ends_trial = account.trial == workers or has_run_out

  // A trial of fewer cores keeps what's known about the peak, or the program would overshoot it
  // again.
  if ends_trial and workers > @share.usable { @study.forget_slower_beyond(workers) }
  :measured(Finding { useful_cores, ends_trial })
}

// Records the plan between two trials. If that moves any of the program's cores, its unfinished
// trial is dropped, so that repeating it doesn't keep holding up such moves.
pub fn Subject.follow_plan(edit self, cores: Size, planned: Size) {
  @share.set(planned)
  if cores == planned { @loans.cut_borrowed_to(0) } else { @schedule.unfinished = none }
}

// Records that the program has stopped any workers beyond this many.
pub fn Subject.limit_to(edit self, most: Size) {
  @schedule.see_limit(most)
  @share.cut_to(most)
  @loans.cut_borrowed_to(most - @share.usable)
}

// Records the start of a trial that isn't a repeat.
pub fn Subject.begin_trial(edit self, length: Duration, now: Duration) {
  @schedule.begin_trial(length, @budget.age(now))
}

// Records that the program has gone to sleep during a trial of this count.
pub fn Subject.break_off_trial(edit self, count: Size, now: Duration) {
  @schedule.break_off_trial(count, @budget.age(now))
}

// Records that the program has woken, or has more jobs again. Returns how many cores it's due.
pub fn Subject.resume(edit self, limit: Size) -> Int { @share.resume(limit, @loans.lends_down_to) }

// Records that the program has started workers on `count` cores that a trial gave it, its own or
// another's, and has `workers` in all.
pub fn Subject.grow_in_trial(edit self, count: Size, workers: Size, now: Duration) {
  if workers > @share.usable { @loans.borrow(count, workers - @share.usable, now) }
}

// A trial takes a batch or more, so a program that's measured by batches has them less often.
pub fn Subject.due_at(self, interval: Duration) -> Duration {
  if @schedule.unfinished is none {
    @schedule.tried_at + interval + @time_for_batches()
  } else {
    @schedule.tried_at
  }
}

fn Subject.time_for_batches(self) -> Duration { @study.gauge.batch_time() * 4 }

// Chooses a count other than `workers`, from 1 to `most`, or returns none if there's no other.
pub fn Subject.next_trial(edit self, workers: Size, most: Size, now: Duration) -> Size? {
  require 1 <= @share.usable <= most
  claim if result is some(count) { 1 <= count <= most and count != workers }
  claim @schedule.unfinished is none

  if @schedule.unfinished.take() is some(count) and 1 <= count <= most and count != workers {
    return count
  }

  for _ in 0..probes.size {
    count = match @schedule.take_probe() {
      :further if @can_look_past(now) => {
        @schedule.looked_past_at = @budget.age(now)
        min(max(@step_from() * 2, 4), most)
      }
      :more | :further => @step_up(most)
      :fewer => max(@share.usable - step(@share.usable), 1)
      :baseline => 1
    }

    if count != workers { return count }
  }

  none
}

// Cores stay where a trial leaves them, so steps from beyond the peak would go ever further past
// it.
fn Subject.step_from(self) -> Size { @study.table.curve().peak().clamp(1, @share.usable) }

pub fn Subject.step_up(self, most: Size) -> Size {
  from = @step_from()
  min(from + step(from), most)
}

// Only a look past a plateau goes more than a step beyond the program's share.
pub fn Subject.is_leap(self, count: Size) -> Bool { count > @share.usable + step(@share.usable) }

// There may be a cliff beyond a plateau. So the program has to have earned enough, since it last
// looked, to do no work at all for as long as the added workers may stay.
fn Subject.can_look_past(self, now: Duration) -> Bool {
  price = time_to_repay(1.0, @return_time() * 2 + @study.gauge.batch_time())
  is_flat = @study.table.curve().is_flat_after(@step_from())
  is_flat and @budget.age(now) - @schedule.looked_past_at >= price
}

// A smaller step would be lost in the noise.
fn step(cores: Size) -> Size { max(cores / 4, 1) }
