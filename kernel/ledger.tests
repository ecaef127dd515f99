// A machine whose programs are all runnable, and have their slots as their pids.
fn machine(total: Size, programs: Size) -> Ledger {
  var ledger = Ledger.new(total)
  for slot in 0..programs {
    ledger.open(slot)
    ledger.wake(slot, 0s)
  }

  ledger
}

fn Ledger.shares(self) -> List<Int> { @accounts.map(account => account.cores) }

test "each program gets a first core while there are enough" {
  expect machine(4, 3).shares() == [1, 1, 1] and machine(4, 3).free == 1
  expect machine(2, 3).shares() == [1, 1, 0] and machine(2, 3).free == 0
}

test "a core that's given up goes to the program that has waited longest" {
  var ledger = machine(1, 3)
  ledger.sleep(1, 0s)
  ledger.wake(1, 0s)
  _ = ledger.take_moves()
  ledger.sleep(0, 1s)
  expect ledger.shares() == [0, 0, 1]
  expect ledger.moves == [Move { at: 1s, donor: 0, receiver: 2, cores: 1, reason: :first_core }]
}

test "with nobody waiting, a sleeper's cores are free" {
  var ledger = machine(2, 2)
  ledger.sleep(0, 1s)
  ledger.close(0)
  expect ledger.shares() == [1] and ledger.free == 1 and ledger.accounts[0].pid == 1
}
