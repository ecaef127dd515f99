// The words that the allocator's claims use for its promises to a host.
part of corescale

// A call about a program fails only if there's no such program, or the clock went back.
spec fn Allocator.accepts(self, pid: Pid, now: Duration) -> Bool { @slots.has(pid) and now >= @now }

// The allocator once it has read the last report, which is how any other call finds it.
spec fn Allocator.caught_up(self) -> Allocator {
  var allocator = copy self
  if @unread is not none { allocator.read_report() }
  allocator
}

spec fn Allocator.limit_of(self, pid: Pid) -> Limit? { @ledger.accounts[try @slots.get(pid)].limit }

spec fn Allocator.floor_of(self, pid: Pid) -> Floor? {
  @ledger.accounts[try @slots.get(pid)].floor.given
}

spec fn Status.shows(self, account: Account) -> Bool {
  @is_runnable == account.is_runnable
    and @cores == account.cores
    and @workers == account.workers
    and @trial == account.trial
    and if @request is some(request) {
      request.workers == account.owed > 0 and request.deadline == account.deadline
    } else {
      account.owed == 0
    }
}

// Every program but the caller is still there, as runnable as it was, with its limit and workers.
spec fn leaves_others(before: Allocator, after: Allocator, caller: Pid?) -> Bool {
  every was in before.ledger.accounts {
    was.pid == caller
      or (after.slots.get(was.pid) is some(slot)
        and slot < after.ledger.accounts.size
        and after.ledger.accounts[slot].is_runnable == was.is_runnable
        and after.ledger.accounts[slot].limit == was.limit
        and after.ledger.accounts[slot].workers == was.workers)
  }
}

// A request that's new or larger has a whole grace period. Any other keeps its deadline.
spec fn gives_grace(before: Allocator, after: Allocator) -> Bool {
  every account in after.ledger.accounts {
    account.owed == 0
      or account.deadline == after.now + after.settings.grace
      or (before.slots.get(account.pid) is some(slot)
        and slot < before.ledger.accounts.size
        and account.owed <= before.ledger.accounts[slot].owed
        and account.deadline == before.ledger.accounts[slot].deadline)
  }
}

// The host is told to tick by every deadline.
spec fn Allocator.ticks_in_time(self) -> Bool {
  every account in @ledger.accounts { account.owed == 0 or @next_tick <= account.deadline }
}

// A trial that starts now has five windows and a timeout. It only has more if it's of one core, if
// its program is measured in batches, or if it's of more than a step beyond its program's share.
spec fn Allocator.is_on_time(self, trial: OpenTrial) -> Bool {
  slot = @slots.get(trial.pid) else return false
  count = @ledger.accounts[slot].trial else return false
  subject = @subjects[slot]
  usual = @settings.window * 5 + @settings.trial_timeout
  wait = if count == 1 { subject.budget.wait(@now) * 2 } else { 0s }
  trial.ends
      <= @now + (usual + (wait + subject.study.gauge.time_to_measure(count) * 3 + trial.patience))
    and @is_fair_patience(slot, count, trial.patience)
}

// Such a trial may wait for its cores for twice some program's longest wait for a safe point.
spec fn Allocator.is_fair_patience(self, slot: Size, count: Size, patience: Duration) -> Bool {
  share = @subjects[slot].share.usable
  patience == 0s
    or (count > share + max(share / 4, 1)
      and any subject in @subjects { patience == subject.budget.wait(@now) * 2 })
}

// Each program that's to give cores to the open trial can afford to. The one on trial is priced for
// its own longest wait for a safe point, and a lender for the time that the borrower may take to
// gather the cores, to be measured in batches and to give them back.
spec fn Allocator.is_trial_covered(self) -> Bool {
  trial = @trial else return true
  tried = @slots.get(trial.pid) else return false
  count = @ledger.accounts[tried].trial else return false
  tried < @subjects.size and every slot, subject in @subjects {
    least = if slot == tried {
      subject.budget.wait(@now)
    } else {
      @subjects[tried].loan_time(count) + trial.patience
    }

    if subject.loans.lends_down_to is some(left) { subject.can_do_with(left, least, @now) }
  }
}

// Nobody has lost a core, unless it's to give cores to the trial, and then only as far as that.
spec fn Allocator.takes_only_loans(self, before: Ledger) -> Bool {
  @ledger.accounts.size == before.accounts.size == @subjects.size
    and every slot, was in before.accounts {
      @ledger.accounts[slot].cores
        >= min(was.cores, @subjects[slot].loans.lends_down_to else was.cores)
    }
}

// No budget was touched, and no more workers count as a trial's.
spec fn has_same_budgets(before: [Subject], after: [Subject]) -> Bool {
  after.size == before.size and every slot, was in before {
    identical(after[slot].budget, was.budget) and after[slot].loans.borrowed <= was.loans.borrowed
  }
}

// No budget but the caller's was touched, and no program is to give more to a trial than it was.
// Only the caller has more workers that count as a trial's, and only if one was open.
spec fn keeps_budgets(before: Allocator, after: Allocator, caller: Pid?) -> Bool {
  every from, account in before.ledger.accounts {
    if after.slots.get(account.pid) is some(slot) {
      from < before.subjects.size
        and slot < after.subjects.size
        and (account.pid == caller
          or identical(after.subjects[slot].budget, before.subjects[from].budget))
        and (after.subjects[slot].loans.borrowed <= before.subjects[from].loans.borrowed
          or (account.pid == caller and before.trial is not none))
        and (after.subjects[slot].loans.lends_down_to is none
          or after.subjects[slot].loans.lends_down_to == before.subjects[from].loans.lends_down_to)
    }
  }
}
