// Works out who should shrink. A plan is only a proposal: the ledger checks each core that moves.
import ./ledger { Account, Ledger }
import ./ranking { Ranking }

pub type Plan {
  // The cores that each slot should have.
  pub readonly shares: List<Int> = [],
  // Scratch space, which is kept so that planning needn't allocate.
  bids: Ranking = Ranking.new(),
  offers: Ranking = Ranking.new(),
}

pub fn Plan.new() -> Plan { Plan {} }

// Grants the spare cores, and then gets the programs that have too many to give some up. Idle cores
// move at once, and busy ones are asked for.
pub fn Plan.rebalance(edit self, edit ledger: Ledger, now: Duration) {
  while ledger.grant_spare(now) {}
  @trade_on_paper(ledger.accounts, ledger.margin)
  for slot, share in @shares {
    while ledger.accounts[slot].cores > share and ledger.accounts[slot].has_idle_core() {
      if not ledger.pass_core(slot, now) { break }
    }

    surplus = max(ledger.accounts[slot].workers - share, 0)
    if surplus != ledger.accounts[slot].owed { ledger.ask(slot, surplus, now) }
  }
}

// Moves cores from the best offer to the highest bid, until no move beats the margin. The pool bids
// 0. Each move raises the total estimated speedup, so this ends.
fn Plan.trade_on_paper(edit self, accounts: [Account], margin: Size) {
  @shares.clear()
  for account in accounts { @shares.push(account.cores) }
  @bids.fill(accounts.size, slot => accounts[slot].bid(accounts[slot].cores))
  @offers.fill(accounts.size, slot => accounts[slot].offer(accounts[slot].cores))

  while @offers.best() is some(offer) {
    bid = @bids.best()
    if (bid?.score.value else 0) + offer.score.value <= margin or bid?.slot == offer.slot { return }
    @change_share(accounts, offer.slot, -1)
    if bid is some(winner) { @change_share(accounts, winner.slot, 1) }
  }
}

fn Plan.change_share(edit self, accounts: [Account], slot: Size, change: Int) {
  @shares[slot] += change
  @bids.set(slot, accounts[slot].bid(@shares[slot]))
  @offers.set(slot, accounts[slot].offer(@shares[slot]))
}
