// Works out who should shrink. A plan is only a proposal: the ledger checks each core that moves.
import ./ledger { Account, Ledger }

// Grants the spare cores, and then gets the programs that have too many to give some up. Idle cores
// move at once, and busy ones are asked for. It leaves the plan in `shares`.
pub fn rebalance(edit ledger: Ledger, edit shares: List<Int>, now: Duration) {
  while ledger.grant_spare(now) {}

  shares.clear()
  for account in ledger.accounts { shares.push(account.cores) }
  plan_trades(ledger.accounts, ledger.margin, edit shares)

  for slot, share in shares {
    while ledger.accounts[slot].cores > share and ledger.accounts[slot].has_idle_core() {
      if not ledger.pass_core(slot, now) { break }
    }

    surplus = max(ledger.accounts[slot].workers - share, 0)
    if surplus != ledger.accounts[slot].owed { ledger.ask(slot, surplus, now) }
  }
}

// Moves cores, on paper, from the lowest price to the highest bid until no move beats the margin.
// The pool bids 0. Each move raises the total estimated speedup, so this ends.
fn plan_trades(accounts: [Account], margin: Size, edit shares: [Int]) {
  require shares.size == accounts.size

  loop {
    (donor, price) = lowest_price(accounts, shares) else return
    var receiver: Int? = none, best_bid = 0
    for slot, account in accounts {
      bid = account.bid(shares[slot]) else continue
      if bid > best_bid and slot != donor { (receiver, best_bid) = (slot, bid) }
    }

    if best_bid - price <= margin { return }
    shares[donor] -= 1
    if receiver is some(slot) { shares[slot] += 1 }
  }
}

// Returns a slot and its price. A tie goes to the program that has more.
fn lowest_price(accounts: [Account], shares: [Int]) -> (Int, Int)? {
  require shares.size == accounts.size

  var best: (Int, Int)? = none
  for slot, account in accounts {
    price = account.price(shares[slot]) else continue
    if best is some((other, lowest)) and (price, shares[other]) >= (lowest, shares[slot]) {
      continue
    }

    best = (slot, price)
  }

  best
}
