// What the allocator's helpers tell each other, so that its promises can be proved.
part of corescale

spec fn is_indexed(slots: Map<Pid, Size>, accounts: [Account]) -> Bool {
  every pid, slot in slots { slot < accounts.size and accounts[slot].pid == pid }
    and every slot, account in accounts { slots.get(account.pid) == slot }
}

// The programs, their budgets and the open trial are as they were, and any new request is fair.
spec fn only_moves_cores(before: Allocator, after: Allocator) -> Bool {
  has_same_programs(before.ledger, after.ledger)
    and asks_with_grace(before.ledger, after.ledger, before.now)
    and after.trial == before.trial
    and has_same_budgets(before.subjects, after.subjects)
}

// The same, except that the open trial may have ended. Nobody is to give more to it than before.
spec fn may_end_trial(before: Allocator, after: Allocator) -> Bool {
  has_same_workers(before.ledger, after.ledger)
    and asks_with_grace(before.ledger, after.ledger, before.now)
    and (after.trial is none or after.trial == before.trial)
    and has_same_budgets(before.subjects, after.subjects)
    and every slot, was in before.ledger.accounts {
      account = after.ledger.accounts[slot]
      account.pid == was.pid
        and account.is_runnable == was.is_runnable
        and account.limit == was.limit
        and after.subjects[slot].loans.lends_down_to == before.subjects[slot].loans.lends_down_to
    }
}

// Only what's known of the programs has changed, and the open trial may have ended.
spec fn only_learns(before: Allocator, after: Allocator) -> Bool {
  after.ledger.moves == before.ledger.moves
    and (after.trial is none or after.trial == before.trial)
    and has_same_budgets(before.subjects, after.subjects)
    and every slot, was in before.ledger.accounts {
      account = after.ledger.accounts[slot]
      Account { estimate, floor, trial, .. } = account
      identical(account, Account { ..was, estimate, floor, trial })
        and floor.given == was.floor.given
        and after.subjects[slot].loans.lends_down_to == before.subjects[slot].loans.lends_down_to
        and after.subjects[slot].loans.borrowed == before.subjects[slot].loans.borrowed
    }
}

// No request was made, and any worker that was lost was overdue, and counts toward its request.
spec fn only_collects(before: Ledger, after: Ledger, now: Duration) -> Bool {
  after.accounts.size == before.accounts.size and every slot, was in before.accounts {
    account = after.accounts[slot]
    account.owed + (was.workers - account.workers) <= was.owed
      and (account.owed == 0 or account.deadline == was.deadline)
      and (account.workers == was.workers or now >= was.deadline)
  }
}

// Nothing that a trial's price depends on has changed, though a program may have been let off.
spec fn keeps_prices(before: [Subject], after: [Subject]) -> Bool {
  after.size == before.size and every slot, was in before {
    subject = after[slot]
    identical(subject.study.table, was.study.table)
      and identical(subject.study.gauge, was.study.gauge)
      and subject.share.usable == was.share.usable
      and (subject.loans.lends_down_to is none
        or subject.loans.lends_down_to == was.loans.lends_down_to)
  }
}

// All that holds of passing on cores, or letting their programs off.
spec fn only_settles(before: Allocator, after: Allocator) -> Bool {
  only_moves_cores(before, after)
    and reports_interruptions(before.ledger, after.ledger)
    and only_collects(before.ledger, after.ledger, before.now)
    and keeps_prices(before.subjects, after.subjects)
    and (not before.ledger.uses_spares() or after.ledger.uses_spares())
}

spec fn Allocator.follows_plan(self) -> Bool {
  every slot, subject in @subjects { @plan.shares.get(slot) == subject.share.usable }
}

// Trials are on, and the program's last one was unfinished, or was long enough ago.
spec fn Allocator.may_be_tried(self, pid: Pid) -> Bool {
  interval = @settings.trial_interval else return false
  slot = @slots.get(pid) else return false
  @subjects[slot].schedule.unfinished is not none
    or @subjects[slot].schedule.tried_at + interval < @now + 1us
}

// All that holds of starting a trial, or of finding that none can start.
spec fn only_starts_trial(before: Allocator, after: Allocator) -> Bool {
  has_same_workers(before.ledger, after.ledger)
    and asks_with_grace(before.ledger, after.ledger, before.now)
    and has_same_budgets(before.subjects, after.subjects)
    and (not before.ledger.uses_spares() or after.ledger.uses_spares())
    and after.takes_only_loans(before.ledger)
    and after.is_trial_covered()
    and if after.trial is some(trial) { after.is_on_time(trial) }
}
