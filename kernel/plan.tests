import ./speedup { Table }

// A program's rates on 2, 4 and 8 cores. Its rate on one is 40.
type Rates = (u8, u8, u8)
type Margin = Int where 0 <= it <= 300

fn Ledger.measure(edit self, slot: Size, rates: Rates) {
  var table = Table.new()
  for (cores, rate) in [(1, u8(40)), (2, rates.0), (4, rates.1), (8, rates.2)] {
    _ = table.record(cores, F64(rate))
  }

  @set_estimate(slot, :measured(table.curve()))
}

fn Ledger.settle(edit self, now: Duration) {
  var plan = Plan.new()
  plan.rebalance(edit self, now, _ => 0)
}

// Nine cores, shared out among three programs.
fn settled(rates: [Rates; 3], margin: Size) -> Ledger {
  var ledger = Ledger.new(9, margin, grace: 50ms)
  for slot in 0..3 {
    ledger.open(slot, limit: 9)
    ledger.wake(slot, 0s)
    ledger.measure(slot, rates[slot])
  }

  ledger.settle(0s)
  ledger
}

fn total_gain(ledger: Ledger, shares: [Int]) -> Int {
  var total = 0
  for slot, share in shares {
    for cores in 1..share { total += ledger.accounts[slot].gain(cores) }
  }

  total
}

test "from any start, no other split beats the plan by more than the margin for each core" (
  before: [Rates; 3],
  after: [Rates; 3],
  margin: Margin,
) {
  var ledger = settled(before, margin)
  for slot in 0..3 { ledger.measure(slot, after[slot]) }
  ledger.settle(1s)
  shares = ledger.accounts.map(account => Int(account.cores))
  for a in 1..=7 {
    for b in 1..=8 - a {
      for c in 1..=9 - a - b {
        given_up = max(shares[0] - a, 0) + max(shares[1] - b, 0) + max(shares[2] - c, 0)
        expect total_gain(ledger, [a, b, c]) <= total_gain(ledger, shares) + margin * given_up
      }
    }
  }

  _ = ledger.take_moves()
  ledger.settle(2s)
  expect ledger.moves == []
}

const good: Rates = (80, 150, 250)
const poor: Rates = (50, 55, 56)

test "busy cores are asked for, and the request is withdrawn if the estimates change back" {
  var ledger = settled([good, poor, poor], 50)
  ledger.start_workers(0, 0s)
  ledger.measure(0, poor)
  ledger.measure(1, good)
  ledger.settle(1s)
  expect ledger.accounts.map(it => (it.cores, it.owed)) == [(7, 6), (1, 0), (1, 0)]
  ledger.measure(0, good)
  ledger.measure(1, poor)
  ledger.settle(1010ms)
  expect ledger.accounts.map(it => (it.cores, it.owed)) == [(7, 0), (1, 0), (1, 0)]
}

test "a trial's loan passes over a stalled program's floor" {
  var ledger = Ledger.new(7, margin: 50, grace: 50ms), plan = Plan.new()
  for slot in 0..3 {
    ledger.open(slot, limit: 3, floor: if slot == 0 { 3 } else { 1 })
    ledger.wake(slot, 0s)
  }

  for slot in 0..2 { ledger.measure(slot, good) }
  plan.rebalance(edit ledger, 0s, _ => 0)
  ledger.set_estimate(0, :stalled(Table.new().curve()))
  plan.rebalance(edit ledger, 1s, _ => 0)
  plan.borrow(ledger.accounts, 2, 9, (_, _) => true)
  expect plan.shares == [3, 1, 1]
}
