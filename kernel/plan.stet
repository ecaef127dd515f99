// Works out who should shrink. A plan is only a proposal: the ledger checks each core that moves.
import ./ledger { Account, Ledger, asks_with_grace, has_same_programs, has_same_workers }
import ./ranking { Ranking, Score }

pub type Plan {
  // The cores that each slot should have.
  pub readonly shares: List<Int> = [],
  // Scratch space, which is kept so that planning needn't allocate.
  bids: Ranking = Ranking.new(),
  offers: Ranking = Ranking.new(),
}

pub fn Plan.new() -> Plan { Plan {} }

// Grants the spare cores, and then gets the programs that have too many to give some up. Idle cores
// move at once, and busy ones are asked for, apart from those that a slot is excused.
pub fn Plan.rebalance(edit self, edit ledger: Ledger, now: Duration, excused: fn(Size) -> Size) {
  claim has_same_programs(old ledger, ledger) and has_same_workers(old ledger, ledger)
  claim asks_with_grace(old ledger, ledger, now)
  claim ledger.uses_spares()

  grant_spares(edit ledger, now)
  @trade_on_paper(ledger)
  for slot, share in @shares {
    pass_idle_cores(edit ledger, slot, share, now)
    surplus = max(ledger.accounts[slot].workers - share - excused(slot), 0)
    if surplus != ledger.accounts[slot].owed { ledger.ask(slot, surplus, now) }
  }
}

pub fn grant_spares(edit ledger: Ledger, now: Duration) {
  claim has_same_programs(old ledger, ledger) and has_same_workers(old ledger, ledger)
  claim asks_with_grace(old ledger, ledger, now)
  claim every slot, was in old ledger.accounts { ledger.accounts[slot].cores >= was.cores }
  claim ledger.uses_spares()

  while ledger.grant_spare(now) {}
}

// Passes on the cores that a program has beyond its share, if they have no workers.
pub fn pass_idle_cores(edit ledger: Ledger, slot: Size, share: Int, now: Duration) {
  claim every other, was in old ledger.accounts {
    ledger.accounts[other].cores >= if other == slot { min(was.cores, share) } else { was.cores }
  }

  claim if (old ledger).uses_spares() { ledger.uses_spares() }

  claim has_same_programs(old ledger, ledger) and has_same_workers(old ledger, ledger)
  claim asks_with_grace(old ledger, ledger, now)

  while ledger.accounts[slot].cores > share and ledger.accounts[slot].has_idle_core() {
    if not ledger.pass_core(slot, now) { return }
  }
}

// Moves cores from the best offer to the highest bid, until no move beats the margin. The pool bids
// 0, but only takes a stalled program's cores while there's a shortfall. Each move raises the total
// estimated speedup, so this ends.
fn Plan.trade_on_paper(edit self, ledger: Ledger) {
  Ledger { accounts, margin, .. } = ledger
  @shares.clear()
  for account in accounts { @shares.push(account.cores) }
  @bids.fill(accounts.size, slot => bid_off_trial(accounts[slot], accounts[slot].cores))
  @offers.fill(accounts.size, slot => accounts[slot].offer(accounts[slot].cores))

  var shortfall: i128? = none
  while @offers.best() is some(offer) {
    bid = @bids.best()
    if (bid?.score.value else 0) + offer.score.value <= margin or bid?.slot == offer.slot { return }
    if accounts[offer.slot].is_stalled() {
      wanted = shortfall else ledger.shortfall()
      shortfall = wanted - 1
      if wanted <= 0 and bid is none {
        @offers.set(offer.slot, none)
        continue
      }
    }

    @change_share(accounts, offer.slot, -1)
    if bid is some(winner) { @change_share(accounts, winner.slot, 1) }
  }
}

fn Plan.change_share(edit self, accounts: [Account], slot: Size, change: Int) {
  @shares[slot] += change
  @bids.set(slot, bid_off_trial(accounts[slot], @shares[slot]))
  @offers.set(slot, accounts[slot].offer(@shares[slot]))
}

// A trial is no reason to ask for a worker, since a request ends in an interruption.
fn bid_off_trial(account: Account, cores: Size) -> Score? {
  if account.trial is none { account.bid(cores) } else { none }
}

// Whether `borrow` would find all of these cores.
pub fn Plan.can_borrow(
  self,
  accounts: [Account],
  borrower: Size,
  count: Int,
  can_do_with: fn(Size, Size) -> Bool,
) -> Bool {
  var plan = copy self
  plan.borrow(accounts, borrower, count, can_do_with)
  @shares.sum() - plan.shares.sum() == count
}

// Takes up to `count` cores out of the shares of those who lose least, for a trial. It stops at a
// lender that can't do with the cores that it would be left. Passing on to the next would have that
// one win a core back from the first, by a request.
pub fn Plan.borrow(
  edit self,
  accounts: [Account],
  borrower: Size,
  count: Int,
  can_do_with: fn(Size, Size) -> Bool,
) {
  claim @shares.size == old @shares.size and every slot, share in @shares {
    share == old @shares[slot] or (0 <= share < old @shares[slot] and can_do_with(slot, share))
  }

  @offers.set(borrower, none)
  for _ in 0..count {
    invariant @shares.size == old @shares.size and every slot, share in @shares {
      share == old @shares[slot] or (0 <= share < old @shares[slot] and can_do_with(slot, share))
    }

    lender = @next_lender(accounts) else return
    if not can_do_with(lender, @shares[lender] - 1) { return }
    @change_share(accounts, lender, -1)
  }
}

// A stalled program offers the cores that its floor keeps, but not to a trial.
fn Plan.next_lender(edit self, accounts: [Account]) -> Size? {
  while @offers.best() is some(offer) {
    if @shares[offer.slot] > accounts[offer.slot].floor.held { return offer.slot }
    @offers.set(offer.slot, none)
  }

  none
}
