// How the allocator plans, and collects the workers that the plan or a trial calls for.
part of corescale

fn Allocator.rebalance(edit self) {
  claim only_moves_cores(old self, self) and has_same_workers(old @ledger, @ledger)
  claim @ticks_in_time() and @next_tick <= old @next_tick
  claim @ledger.uses_spares()

  @replan()
  @tick_by_deadlines()
}

fn Allocator.replan(edit self) {
  claim only_moves_cores(old self, self)
  claim has_same_workers(old @ledger, @ledger)
  claim @ledger.uses_spares()

  @plan.rebalance(edit @ledger, @now, slot => @subjects[slot].excused(@now))
}

fn Allocator.tick_by_deadlines(edit self) {
  claim @ticks_in_time() and @next_tick <= old @next_tick

  for account in @ledger.accounts {
    if account.owed > 0 { @next_tick = min(@next_tick, account.deadline) }
  }
}

// A worker stops if it was asked for, if the open trial needs its core, or if it's left over from a
// trial.
fn Allocator.should_stop_worker(self, slot: Size) -> Bool {
  Account { workers, owed, trial, .. } = @ledger.accounts[slot]
  subject = @subjects[slot]
  owed > 0
    or (@trial is not none and subject.loans.lends_down_to is some(left) and workers > left)
    or (subject.loans.borrowed > 0 and trial is none and workers > @plan.shares[slot])
}

// If the move has stopped being worth it, the program is let off the rest as well.
fn Allocator.pass_core(edit self, slot: Size) {
  claim only_settles(old self, self)

  if @ledger.pass_core(slot, @now) {
    @subjects[slot].give_back(@ledger.accounts[slot].cores, @now)
  } else {
    @ledger.ask(slot, 0, @now)
    @subjects[slot].loans.let_off()
  }
}

fn Allocator.take_overdue_workers(edit self) {
  claim only_settles(old self, self)
  claim every account in @ledger.accounts { not account.is_overdue(@now) }
  claim if (old self).is_trial_covered() { @is_trial_covered() }

  for slot in 0..@subjects.size {
    invariant only_settles(old self, self)
    invariant every done in 0..slot { not @ledger.accounts[done].is_overdue(@now) }

    while @ledger.accounts[slot].is_overdue(@now) {
      invariant only_settles(old self, self)
      invariant every done in 0..slot { not @ledger.accounts[done].is_overdue(@now) }

      @pass_core(slot)
    }
  }
}

// Finds cores for a program that has woken, or has more jobs again. Others may have taken the ones
// that it released, and the margin can't move a core to a program on trial, or from one. So if it
// would be left short, the open trial ends.
fn Allocator.resume(edit self, slot: Size) {
  claim may_end_trial(old self, self)
  claim @ticks_in_time() and @next_tick <= old @next_tick
  claim @ledger.uses_spares()

  needed = @subjects[slot].resume(@ledger.accounts[slot].limit)
  if @trial is some(trial) {
    if @cores_within_reach(slot, trial) < needed {
      @end_trial(@slots[trial.pid])
    } else {
      @take_idle_loans()
    }
  }

  @rebalance()
}
