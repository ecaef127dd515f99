// The words that the ledger's claims use. None of them calls the code that chooses a move.
part of ledger

// How many cores the move gives to a program, or with none, to the pool.
pub spec fn Move.change(self, party: Pid?) -> Int {
  (if @receiver == party { @cores } else { 0 }) - (if @donor == party { @cores } else { 0 })
}

pub spec fn net_change(moves: [Move], party: Pid?) -> Int { moves.sum(move => move.change(party)) }

// The moves add up to each program's cores, and to nothing for a pid that isn't a program's.
spec fn adds_up(moves: [Move], accounts: [Account]) -> Bool {
  every account in accounts { account.cores == net_change(moves, account.pid) } and every pid: Pid {
    net_change(moves, pid) == 0 or any account in accounts { account.pid == pid }
  }
}

// Either no core changed hands, or one move was added, which says what happened and why.
spec fn is_recorded(before: Ledger, after: Ledger) -> Bool {
  after.accounts.size == before.accounts.size
    and if after.moves.size <= before.moves.size {
      after.moves == before.moves
        and every slot, was in before.accounts { after.accounts[slot].cores == was.cores }
    } else {
      move = after.moves[before.moves.size]
      after.moves == before.moves + [move]
        and move.cores >= 1
        and move.donor != move.receiver
        and after.free == before.free + move.change(none)
        and move.has_true_reason(before)
        and every slot, was in before.accounts { move.describes(was, after.accounts[slot]) }
    }
}

// A core only counts as having come by a trial's move if it did.
spec fn credits_only_trials(before: Ledger, after: Ledger) -> Bool {
  after.accounts.size == before.accounts.size and every slot, was in before.accounts {
    after.accounts[slot].from_trial <= was.from_trial
      or (after.accounts[slot].from_trial == was.from_trial + 1
        and after.moves.get(before.moves.size) is some(move)
        and move.receiver == was.pid
        and move.reason is :trial(_))
  }
}

spec fn is_dated(before: [Move], after: [Move], now: Duration) -> Bool {
  every position in before.size..after.size { after[position].at == now }
}

// What's true of the reason, whoever the parties are.
spec fn Move.has_true_reason(self, before: Ledger) -> Bool {
  (@donor is not none or not @interrupts) and match @reason {
    :first_core => @cores == 1 and @receiver is not none
    :released => @receiver is none and not @interrupts
    :spare(gain) => @cores == 1 and @donor is none and gain > 0
    :trade(trade) => {
      @cores == 1
        and @donor is not none
        and trade.gain - trade.loss > before.margin
        and (@receiver is not none or trade.gain == 0)
    }
    :trial(trial) =>
      @cores == 1 and not @interrupts and (@donor == trial.pid or @receiver == trial.pid)
  }
}

// The move is true of this program's cores and workers, and its reason is true of the program.
spec fn Move.describes(self, was: Account, account: Account) -> Bool {
  is_donor = @donor == was.pid
  is_receiver = @receiver == was.pid
  is_own_wish = is_donor and (@reason is :released or not account.is_runnable)
  account.cores == was.cores + @change(was.pid)
    and if is_own_wish {
      not @interrupts
    } else {
      account.workers == was.workers - Int(is_donor and @interrupts)
    }
    and match @reason {
      :first_core => not is_receiver or (was.cores == 0 and account.is_runnable)
      :released => not is_donor or not account.is_runnable or account.cores == account.limit
      :spare(gain) => not is_receiver or gain == was.gain(was.cores)
      :trade(trade) => {
        (not is_receiver or trade.gain == was.gain(was.cores))
          and (not is_donor or trade.loss == was.gain(was.cores - 1))
      }
      :trial(trial) => trial.pid != was.pid
        or (was.trial == trial.cores
          and (account.cores - trial.cores).abs() < (was.cores - trial.cores).abs())
    }
}

// The program would gain from another core, and no trial holds it to a count.
pub spec fn Account.would_gain(self) -> Bool {
  @is_runnable and @trial is none and @cores < @limit and @gain(@cores) > 0
}

// No core is free that a program would gain from. That can wait while a trial is open.
pub spec fn Ledger.uses_spares(self) -> Bool {
  @free == 0
    or (every account in @accounts { not account.would_gain() })
    or any account in @accounts { account.trial is not none }
}

// Of two equal gains, that of the program with fewer cores counts as higher.
spec fn Account.gains_more_than(self, other: Account) -> Bool {
  @gain(@cores) > other.gain(other.cores)
    or (@gain(@cores) == other.gain(other.cores) and @cores < other.cores)
}

// Whoever got a core was on a trial of more, or else gained from it, and nobody would have gained
// more. The pool only got one that nobody would have gained from.
spec fn goes_to_highest_gain(before: Ledger, after: Ledger) -> Bool {
  after.accounts.size == before.accounts.size
    and (after.free <= before.free or every rival in before.accounts { not rival.would_gain() })
    and every slot, receiver in before.accounts {
      is_tried = receiver.trial is some(wanted) and after.accounts[slot].cores <= wanted
      if after.accounts[slot].cores > receiver.cores and not is_tried {
        after.accounts[slot].cores == receiver.cores + 1
          and receiver.would_gain()
          and every rival in before.accounts {
            not (rival.would_gain() and rival.gains_more_than(receiver))
          }
      }
    }
}

// Whoever lost a core was on a trial of fewer, or else each party that got one was on a trial of
// more, or gained more than the donor lost by over the margin.
spec fn keeps_margin(before: Ledger, after: Ledger) -> Bool {
  after.accounts.size == before.accounts.size and every slot, donor in before.accounts {
    is_tried = donor.trial is some(tried) and tried <= after.accounts[slot].cores
    if after.accounts[slot].cores < donor.cores and not is_tried {
      loss = donor.gain(donor.cores - 1)
      after.accounts[slot].cores == donor.cores - 1
        and (after.free <= before.free or 0 - loss > before.margin)
        and every other, receiver in before.accounts {
          after.accounts[other].cores <= receiver.cores
            or (receiver.trial is some(wanted) and after.accounts[other].cores <= wanted)
            or receiver.gain(receiver.cores) - loss > before.margin
        }
    }
  }
}

// Whoever was taken below the part of its floor that holds had stalled, and the core went to a
// program that gained from it. There's no exception for a trial, or for any gain however large.
spec fn keeps_floors(before: Ledger, after: Ledger) -> Bool {
  after.accounts.size == before.accounts.size and every slot, donor in before.accounts {
    cores = after.accounts[slot].cores
    if cores < min(donor.cores, donor.floor.held) {
      donor.estimate is :stalled(_)
        and after.free <= before.free
        and every other, receiver in before.accounts {
          after.accounts[other].cores <= receiver.cores or receiver.would_gain()
        }
    }
  }
}

// A program that had stalled only lost a core for its own trial of fewer, or else while another was
// awake and below its limit.
spec fn spares_stalled(before: Ledger, after: Ledger) -> Bool {
  after.accounts.size == before.accounts.size and every slot, donor in before.accounts {
    account = after.accounts[slot]
    is_tried = donor.trial is not none and account.workers == donor.workers
    if donor.estimate is :stalled(_) and account.cores < donor.cores and not is_tried {
      any other, rival in before.accounts {
        other != slot and rival.is_runnable and rival.cores < rival.limit
      }
    }
  }
}

// Whoever lost a worker lost its core too, and each party that got one gained more than that loss
// by over the margin. There's no exception for a trial.
spec fn interrupts_only_for_gain(before: Ledger, after: Ledger) -> Bool {
  after.accounts.size == before.accounts.size and every slot, donor in before.accounts {
    if after.accounts[slot].workers < donor.workers {
      loss = donor.gain(donor.cores - 1)
      after.accounts[slot].cores == donor.cores - 1
        and (after.free <= before.free or 0 - loss > before.margin)
        and every other, receiver in before.accounts {
          after.accounts[other].cores <= receiver.cores
            or receiver.gain(receiver.cores) - loss > before.margin
        }
    }
  }
}

spec fn interruptions(moves: [Move], pid: Pid) -> Int {
  moves.count(move => move.interrupts and move.donor == pid)
}

// No worker was started or stopped, and no move says that one was.
pub spec fn has_same_workers(before: Ledger, after: Ledger) -> Bool {
  after.accounts.size == before.accounts.size and every slot, was in before.accounts {
    after.accounts[slot].workers == was.workers
      and interruptions(after.moves, was.pid) == interruptions(before.moves, was.pid)
  }
}

// No program was put to sleep or gained a worker, and each that one lost has a move that says so.
pub spec fn reports_interruptions(before: Ledger, after: Ledger) -> Bool {
  after.accounts.size >= before.accounts.size and every slot, was in before.accounts {
    account = after.accounts[slot]
    lost = was.workers - account.workers
    account.pid == was.pid
      and (account.is_runnable or not was.is_runnable)
      and lost >= 0
      and interruptions(after.moves, was.pid) == interruptions(before.moves, was.pid) + lost
  }
}

// Each request is what's left of an earlier one, or else has a whole grace period.
pub spec fn asks_with_grace(before: Ledger, after: Ledger, now: Duration) -> Bool {
  after.accounts.size == before.accounts.size and every slot, was in before.accounts {
    account = after.accounts[slot]
    account.owed == 0
      or (account.owed <= was.owed and account.deadline == was.deadline)
      or account.deadline == now + before.grace
  }
}

spec fn stops_no_worker(before: [Account], after: [Account], exempt: Size?) -> Bool {
  after.size == before.size
    and every slot, account in before { slot == exempt or after[slot].workers >= account.workers }
}

spec fn takes_no_core(before: [Account], after: [Account], exempt: Size?) -> Bool {
  after.size == before.size
    and every slot, account in before { slot == exempt or after[slot].cores >= account.cores }
}

spec fn adds_no_request(before: [Account], after: [Account], exempt: Size?) -> Bool {
  after.size == before.size and every slot, account in before {
    slot == exempt
      or (after[slot].owed <= account.owed and after[slot].deadline == account.deadline)
  }
}

// Only cores, workers and requests may differ.
pub spec fn has_same_programs(before: Ledger, after: Ledger) -> Bool {
  after.accounts.size == before.accounts.size and every slot, was in before.accounts {
    account = after.accounts[slot]
    account.pid == was.pid
      and account.is_runnable == was.is_runnable
      and account.ticket == was.ticket
      and account.limit == was.limit
      and account.floor.given == was.floor.given
      and account.trial == was.trial
  }
}

// A core that no floor keeps is preferred. Then an idle one is, since taking it interrupts nothing,
// and then the smallest loss.
spec fn spares_more_easily(rival: Account, donor: Account) -> Bool {
  rival_is_busy = rival.workers == rival.cores
  donor_is_busy = donor.workers == donor.cores
  rival_has_spare = rival.cores > rival.floor.held
  donor_has_spare = donor.cores > donor.floor.held
  rival.cores >= 2
    and if rival_has_spare != donor_has_spare {
      rival_has_spare
    } else if rival_is_busy == donor_is_busy {
      rival.gain(rival.cores - 1) < donor.gain(donor.cores - 1)
    } else {
      donor_is_busy
    }
}

spec fn is_first_in_queue(account: Account, accounts: [Account]) -> Bool {
  account.is_waiting()
    and every rival in accounts { not rival.is_waiting() or account.ticket <= rival.ticket }
}

// The spec's own wording of the rule, which follows from the claims on the type.
pub proof fn everyone_has_a_core(ledger: Ledger) {
  require ledger.accounts.count(account => account.is_runnable) <= ledger.total
  claim every account in ledger.accounts {
    if account.is_runnable { account.cores >= 1 }
  }
}
