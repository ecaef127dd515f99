import ./speedup { Table }

// A machine whose programs are all runnable, and have their slots as their pids.
// The first one has the floor.
fn machine(total: Size, programs: Size, floor: Floor = 1) -> Ledger {
  var ledger = Ledger.new(total, margin: 100, grace: 50ms)
  for slot in 0..programs {
    ledger.open(slot, limit: 99, floor: if slot == 0 { floor } else { 1 })
    ledger.wake(slot, 0s)
  }

  ledger
}

fn Ledger.shares(self) -> List<Int> { @accounts.map(account => account.cores) }

test "each program gets a first core while there are enough" {
  expect machine(4, 3).shares() == [1, 1, 1] and machine(4, 3).free == 1
  expect machine(2, 3).shares() == [1, 1, 0] and machine(2, 3).free == 0
}

test "a core that's given up goes to the program that has waited longest" {
  var ledger = machine(1, 3)
  ledger.sleep(1, 0s)
  ledger.wake(1, 0s)
  _ = ledger.take_moves()
  ledger.sleep(0, 1s)
  expect ledger.shares() == [0, 0, 1]
  expect ledger.moves == [Move { at: 1s, donor: 0, receiver: 2, cores: 1, reason: :first_core }]
}

test "with nobody waiting, a sleeper's cores are free" {
  var ledger = machine(2, 2)
  ledger.sleep(0, 1s)
  ledger.close(0)
  expect ledger.shares() == [1] and ledger.free == 1 and ledger.accounts[0].pid == 1
}

// An estimate by which every core gains the same.
fn line(gain: Int) -> Estimate {
  var table = Table.new()
  _ = table.record(1, 1000.0)
  _ = table.record(6, 1000.0 + 5.0 * F64(gain))
  :measured(table.curve())
}

fn Ledger.grant_spares(edit self) {
  while @grant_spare(0s) {}
}

// The first program has three of the four cores, and the second has one.
fn three_and_one(first_gain: Int, second_gain: Int, floor: Floor = 1) -> Ledger {
  var ledger = machine(4, 2, floor)
  ledger.set_estimate(0, line(1000))
  ledger.grant_spares()
  ledger.set_estimate(0, line(first_gain))
  ledger.set_estimate(1, line(second_gain))
  _ = ledger.take_moves()
  ledger
}

test "spare cores go to the highest gain, up to its limit, and never to no gain" {
  var ledger = machine(10, 3)
  for slot, gain in [10, 900, 0] { ledger.set_estimate(slot, line(gain)) }
  ledger.set_limit(0, 2, 0s)
  ledger.set_limit(1, 4, 0s)
  expect ledger.grant_spare(0s) and ledger.shares() == [1, 2, 1]
  ledger.grant_spares()
  expect ledger.shares() == [2, 4, 1] and ledger.free == 3
}

test "programs that gain the same share the spare cores" {
  var ledger = machine(6, 2)
  for slot in 0..2 { ledger.set_estimate(slot, line(500)) }
  ledger.grant_spares()
  expect ledger.shares() == [3, 3]
}

test "a core moves only if the gain exceeds the loss by more than the margin" {
  var ledger = three_and_one(500, 600)
  expect not ledger.pass_core(0, 1s) and ledger.moves == []
  ledger = three_and_one(500, 601)
  expect ledger.pass_core(0, 1s) and ledger.shares() == [2, 2]
  reason = Reason.trade(Trade { gain: 601, loss: 500 })
  expect ledger.moves == [Move { at: 1s, donor: 0, receiver: 1, cores: 1, reason }]
}

test "no gain takes a program's last core" {
  var ledger = three_and_one(0, 1000)
  while ledger.pass_core(0, 1s) {}
  expect ledger.shares() == [1, 3]
}

test "a core that does harm is freed, even if nobody wants it" {
  var ledger = three_and_one(-100, 0)
  expect not ledger.pass_core(0, 1s)
  ledger = three_and_one(-101, 0)
  expect ledger.pass_core(0, 1s) and ledger.shares() == [2, 1] and ledger.free == 1
}

test "a newcomer's first core comes from the program that loses least" {
  var ledger = three_and_one(200, 700)
  _ = ledger.pass_core(0, 1s)
  ledger.open(2, limit: 99)
  ledger.wake(2, 2s)
  expect ledger.shares() == [1, 2, 1]
}

test "a lower limit frees the cores above it" {
  var ledger = three_and_one(900, 0)
  ledger.set_limit(0, 1, 1s)
  expect ledger.moves == [Move { at: 1s, donor: 0, receiver: none, cores: 2, reason: :released }]
  expect ledger.shares() == [1, 1] and ledger.free == 2
}

test "a busy worker keeps its core until it was asked and the grace period has passed" {
  var ledger = three_and_one(0, 1000)
  ledger.start_workers(0, 0s)
  expect not ledger.pass_core(0, 1s)
  ledger.ask(0, 1, 1s)
  expect not ledger.pass_core(0, 1s + 49_999us)
  expect ledger.pass_core(0, 1050ms) and ledger.moves[0].interrupts
  expect not ledger.pass_core(0, 9s) and ledger.accounts[0].workers == 2
}

test "a worker that stops between jobs pays what's owed, and isn't interrupted" {
  var ledger = three_and_one(0, 1000)
  ledger.start_workers(0, 0s)
  ledger.ask(0, 1, 1s)
  ledger.stop_worker(0, 1s)
  expect ledger.pass_core(0, 1s) and not ledger.moves[0].interrupts
  expect ledger.accounts[0].owed == 0
}

test "asking again neither moves the deadline nor adds to what's owed by then" {
  var ledger = three_and_one(0, 1000)
  ledger.start_workers(0, 0s)
  ledger.ask(0, 1, 1s)
  ledger.ask(0, 2, 1040ms)
  expect ledger.accounts[0].owed == 1 and ledger.accounts[0].deadline == 1050ms
}

test "a newcomer takes an idle core before a busy one" {
  var ledger = three_and_one(200, 700)
  _ = ledger.pass_core(0, 1s)
  ledger.start_workers(0, 0s)
  ledger.open(2, limit: 99)
  ledger.wake(2, 2s)
  expect ledger.shares() == [2, 1, 1] and not ledger.moves.any(move => move.interrupts)
}

test "a trial moves cores against the estimates, marks them, and stops at its count" {
  var ledger = three_and_one(1000, 0)
  ledger.set_trial(1, 2)
  while ledger.pass_core(0, 1s) {}
  expect ledger.moves.map(move => move.reason) == [:trial(Trial { pid: 1, cores: 2 })]

  ledger = three_and_one(1000, 0)
  ledger.set_trial(0, 2)
  while ledger.pass_core(0, 1s) {}
  expect ledger.moves.map(move => move.reason) == [:trial(Trial { pid: 0, cores: 2 })]
  expect ledger.free == 1 and not ledger.grant_spare(1s)
}

test "a trial takes no busy core, even one that's overdue" {
  var ledger = three_and_one(1000, 0)
  ledger.start_workers(0, 0s)
  ledger.set_trial(each(0, 1), 2)
  ledger.ask(0, 1, 1s)
  expect not ledger.pass_core(0, 9s) and ledger.accounts[0].workers == 3
}

test "an overdue core goes to the program that gains, and not to one on trial" {
  var ledger = machine(5, 3)
  ledger.set_estimate(0, line(100))
  ledger.grant_spares()
  ledger.start_workers(0, 0s)
  ledger.set_estimate(1, line(1000))
  ledger.set_trial(2, 2)
  ledger.ask(0, 1, 1s)
  expect ledger.pass_core(0, 1050ms) and ledger.shares() == [2, 2, 1]

  // The trial is still first in line for a core that has no worker.
  ledger.stop_worker(0, 2s)
  expect ledger.pass_core(0, 2s) and ledger.shares() == [1, 2, 2]
}

test "no gain, harm or trial takes a core that a floor keeps" {
  (first_gain, second_gain, is_on_trial) = each((0, 1000, false), (-150, 0, false), (1000, 0, true))
  floor = each(2, 3, 100)
  var ledger = three_and_one(first_gain, second_gain, floor)
  if is_on_trial { ledger.set_trial(1, 3) }
  while ledger.pass_core(0, 1s) {}
  expect ledger.accounts[0].cores == min(floor, 3)
}

test "a floor's cores that are no use move by the margin, and the rest stay" {
  (second_gain, kept) = each((101, 2), (100, 3))
  var ledger = three_and_one(0, second_gain, floor: 3)
  for _ in 0..2 { ledger.review_floor(0, 2) }
  while ledger.pass_core(0, 1s) {}
  expect ledger.accounts[0].cores == kept
}

test "a lower limit frees cores that a floor keeps" {
  var ledger = three_and_one(900, 0, floor: 3)
  ledger.set_limit(0, 1, 1s)
  expect ledger.shares() == [1, 1] and ledger.free == 2
}

test "a newcomer takes a busy core above a floor before an idle one that a floor keeps" {
  var ledger = three_and_one(200, 700, floor: 2)
  _ = ledger.pass_core(0, 1s)
  ledger.start_workers(1, 1s)
  ledger.open(2, limit: 99)
  ledger.wake(2, 2s)
  expect ledger.shares() == [2, 1, 1]

  // Now nobody is above a floor.
  ledger.open(3, limit: 99)
  ledger.wake(3, 2s)
  expect ledger.shares() == [1, 1, 1, 1]
}

fn Ledger.stall(edit self, slot: Size) {
  var table = Table.new()
  _ = table.record(1, 1000.0)
  @set_estimate(slot, :stalled(table.stalled().curve()))
}

test "a stalled program's floor gives way to a gain, and not to the pool or a trial" {
  (gain, is_on_trial, kept) = each((500, false, 1), (0, false, 3), (0, true, 3), (500, true, 3))
  var ledger = three_and_one(1000, gain, floor: 3)
  ledger.stall(0)
  if is_on_trial { ledger.set_trial(1, 3) }
  while ledger.pass_core(0, 1s) {}
  expect ledger.shares() == [kept, 4 - kept]
}
