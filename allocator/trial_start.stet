// How a trial starts: whose turn it is, which count is tried, and where its cores come from.
part of corescale

fn Allocator.start_due_trial(edit self) {
  proved require @trial is none
  claim only_starts_trial(old self, self)
  claim if @trial is some(trial) { (old self).may_be_tried(trial.pid) }

  for slot, edit subject in @subjects {
    invariant every other, was in old @subjects {
      @subjects[other].schedule.tried_at == was.schedule.tried_at
        and (was.schedule.unfinished is not none or @subjects[other].schedule.unfinished is none)
    }

    subject.follow_plan(@ledger.accounts[slot].cores, @plan.shares[slot])
  }

  if @due_for_trial() is some(slot) { @start_trial(slot) }
}

// Of the programs that are running and at their planned share, the one that has been due for
// longest is next. Holding any other to a count would put off a move that the margin calls for.
fn Allocator.due_for_trial(self) -> Size? {
  claim if result is some(slot) {
    slot < @subjects.size
      and @subjects[slot].study.table.has_baseline()
      and @ledger.accounts[slot].cores == @subjects[slot].share.usable
      and @settings.trial_interval is some(interval)
      and @subjects[slot].due_at(interval) < @now + 1us
  }

  interval = try @settings.trial_interval
  var due: Size? = none, oldest = @now + 1us
  for slot, subject in @subjects {
    invariant oldest <= @now + 1us

    account = @ledger.accounts[slot]
    is_ready =
      account.workers > 0 and account.cores == subject.share.usable and subject.study.can_be_tried()
    if subject.due_at(interval) < oldest and is_ready {
      (due, oldest) = (slot, subject.due_at(interval))
    }
  }

  due
}

fn Allocator.is_due(self, slot: Size) -> Bool {
  interval = @settings.trial_interval else return false
  @subjects[slot].study.can_be_tried() and @subjects[slot].due_at(interval) <= @now
}

// What a trial is to try. `patience` is how much longer it has to gather the cores.
type Aim { count: Size, patience: Duration = 0s }

// Gives a program its turn, which it misses if there's nothing to try.
fn Allocator.start_trial(edit self, slot: Size) {
  proved require @trial is none and @settings.trial_interval is not none
  proved require slot < @subjects.size and @subjects[slot].study.table.has_baseline()
  proved require @ledger.accounts[slot].cores == @subjects[slot].share.usable and @follows_plan()
  claim only_starts_trial(old self, self)
  claim if @trial is some(trial) { trial.pid == @ledger.accounts[slot].pid }

  Account { workers, limit, .. } = @ledger.accounts[slot]
  edit subject = @subjects[slot]
  is_repeat = subject.schedule.unfinished is not none
  most = min(subject.schedule.take_turn(limit, @now), @ledger.total)
  wanted = subject.next_trial(workers, most, @now) else return
  aim = @aim_at(slot, wanted, most) else return
  match @verdict(slot, aim.count) {
    :goes_ahead => @open_trial(slot, aim, is_repeat)
    :stays_due => @subjects[slot].schedule.unfinished = aim.count
    :misses_turn => {}
  }
}

// The nearest that a trial can come to the count that's wanted, or none if the program's floor
// rules it out. A look past a plateau that can't have its cores is an ordinary step instead.
fn Allocator.aim_at(self, slot: Size, wanted: Size, most: Size) -> Aim? {
  subject = @subjects[slot]
  aim = if subject.is_leap(wanted) {
    @look_past_plateau(slot, wanted) else Aim { count: subject.step_up(most) }
  } else {
    Aim { count: wanted }
  }

  Aim { ..aim, count: try @ledger.accounts[slot].within_floor(aim.count) }
}

// A look past a plateau goes as far as the others' floors allow. It's no use without all of its
// cores, so there's none if they can't be had. Each that's borrowed takes a safe point, which it
// waits for.
fn Allocator.look_past_plateau(self, tried: Size, wanted: Size) -> Aim? {
  claim if result is some(aim) { @is_fair_patience(tried, aim.count, aim.patience) }

  count = min(wanted, @most_cores_for(tried))
  lacking = count - @ledger.accounts[tried].cores - @ledger.free
  if lacking <= 0 or not @subjects[tried].is_leap(count) { return Aim { count } }
  var wait = 0s
  for slot, subject in @subjects {
    can_spare = subject.share.usable > @ledger.accounts[slot].floor.held
    if slot == tried or can_spare { wait = max(wait, subject.budget.wait(@now)) }
  }

  time = @subjects[tried].loan_time(count) + wait * 2
  can_borrow = @plan.can_borrow(@ledger.accounts, tried, lacking, (slot, left) => {
    @subjects[slot].can_lend(left, time, @now)
  })

  if can_borrow { Aim { count, patience: wait * 2 } } else { none }
}

// Every other program keeps the cores that it has, up to its floor.
fn Allocator.most_cores_for(self, slot: Size) -> Size {
  above_floors = @ledger.accounts.sum(account => account.cores - account.kept())
  max(@ledger.accounts[slot].kept(), 1) + above_floors + @ledger.free
}

type Verdict = goes_ahead | stays_due | misses_turn

// A program misses its turn if it can't afford to give up the cores, or hasn't yet started workers
// on all that it has. That could happen at every turn, so a baseline that's in doubt stays due.
fn Allocator.verdict(self, slot: Size, count: Size) -> Verdict {
  Account { cores, workers, .. } = @ledger.accounts[slot]
  subject = @subjects[slot]
  if count == workers {
    :misses_turn
  } else if count >= cores {
    :goes_ahead
  } else if not subject.can_try(count, @longest_return_time(), @now) {
    :misses_turn
  } else if workers == cores {
    :goes_ahead
  } else if count == 1 and subject.study.table.is_baseline_in_doubt {
    :stays_due
  } else {
    :misses_turn
  }
}

// Any program may get the cores that a trial of fewer gives up.
fn Allocator.longest_return_time(self) -> Duration {
  @subjects.max_by(subject => subject.return_time())?.return_time() else 0s
}

fn Allocator.open_trial(edit self, slot: Size, aim: Aim, is_repeat: Bool) {
  proved require @trial is none and @settings.trial_interval is not none and @follows_plan()
  proved require slot < @subjects.size and @subjects[slot].study.table.has_baseline()
  proved require @subjects[slot].schedule.unfinished is none
  proved require aim.count >= 1 and @is_fair_patience(slot, aim.count, aim.patience)
  proved require aim.count >= @subjects[slot].share.usable
    or @subjects[slot].can_do_with(aim.count, @subjects[slot].budget.wait(@now), @now)
  claim only_starts_trial(old self, self) and @trial?.pid == @ledger.accounts[slot].pid

  Aim { count, patience } = aim
  Account { pid, workers, .. } = @ledger.accounts[slot]
  edit subject = @subjects[slot]
  var length = @settings.usual_trial()

  // Repeats that kept a steady beat could miss a program's safe points for good.
  if is_repeat { length -= @rng.below(length.micros() / 2 + 1) * 1us }
  length += subject.overtime(count, @now) + patience
  if not is_repeat { subject.begin_trial(length, @now) }
  trial = OpenTrial { pid, ends: @now + length, patience }
  @ledger.set_trial(slot, count)
  @trial = trial
  prove @is_on_time(trial)
  has_lender = @find_cores(slot, count, patience)
  prove @is_on_time(trial)
  is_waiting = count > workers and (has_lender or @ledger.accounts[slot].has_idle_core())
  if is_waiting { @trial = OpenTrial { ..trial, waits_with: workers } }
}

// Moves the free and idle cores that a trial needs. For the rest, it notes which programs are to
// stop workers at their safe points. Returns whether any program has to give up a core.
fn Allocator.find_cores(edit self, tried: Size, count: Size, patience: Duration) -> Bool {
  proved require tried < @subjects.size and @follows_plan()
  proved require count >= 1 and @ledger.accounts[tried].trial == count
  proved require @trial?.pid == @ledger.accounts[tried].pid and @trial?.patience == patience
  proved require count >= @subjects[tried].share.usable
    or @subjects[tried].can_do_with(count, @subjects[tried].budget.wait(@now), @now)
  claim @is_trial_covered()
  claim only_moves_cores(old self, self)
  claim has_same_workers(old @ledger, @ledger)
  claim @takes_only_loans(old @ledger)
  claim every slot, was in old @subjects {
    identical(@subjects[slot], was.lending(@subjects[slot].loans.lends_down_to))
  }

  grant_spares(edit @ledger, @now)
  wanted = count - @ledger.accounts[tried].cores
  @plan.borrow(@ledger.accounts, tried, wanted, (slot, left) => {
    @subjects[slot].can_lend(left, @subjects[tried].loan_time(count) + patience, @now)
  })

  for slot, edit subject in @subjects {
    invariant every other, was in old @subjects {
      left: Int = if other == tried { count } else { @plan.shares.get(other) else 0 }
      identical(@subjects[other], was.lending(@subjects[other].loans.lends_down_to))
        and (other >= slot
          or @subjects[other].loans.lends_down_to is none
          or (left < was.share.usable and @subjects[other].loans.lends_down_to == left))
    }

    left = if slot == tried { count } else { @plan.shares[slot] }
    subject.loans.lends_down_to = if left < subject.share.usable { left } else { none }
  }

  prove every slot, was in old @subjects {
    if @subjects[slot].loans.lends_down_to is some(left) {
      was.can_do_with(
        left,
        if slot == tried {
          was.budget.wait(@now)
        } else {
          old @subjects[tried].loan_time(count) + patience
        },
        @now,
      )
    }
  }

  prove @subjects[tried].loan_time(count) == old @subjects[tried].loan_time(count)
  prove @subjects[tried].budget.wait(@now) == old @subjects[tried].budget.wait(@now)
  prove every slot, was in old @subjects {
    if @subjects[slot].loans.lends_down_to is some(left) {
      identical(@subjects[slot].slowdown(left), was.slowdown(left))
    }
  }

  prove @is_trial_covered()
  @take_idle_loans()
  @subjects.any(subject => subject.loans.lends_down_to is not none)
}

fn Allocator.take_idle_loans(edit self) {
  claim @takes_only_loans(old @ledger) and only_moves_cores(old self, self)
  claim has_same_workers(old @ledger, @ledger)

  for slot, subject in @subjects {
    if subject.loans.lends_down_to is some(left) { pass_idle_cores(edit @ledger, slot, left, @now) }
  }
}
