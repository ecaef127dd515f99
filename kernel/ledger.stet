// The record of who holds which cores. Only this module can move one, so the rules that must always
// hold are claimed here, and the code that decides what to try can't break them.
import ./speedup { Curve, Gain }

// The caller's own number for a program.
pub type Pid = Int

// Why cores moved.
pub type Reason =
  // The receiver was runnable and had no core.
  | first_core
  // The donor slept, or lowered its limit.
  | released

// A donor or a receiver that's none is the pool of free cores.
pub data Move {
  at: Duration,
  donor: Pid?,
  receiver: Pid?,
  cores: Size,
  reason: Reason,
  // One of the donor's workers lost its core in the middle of a job.
  interrupts: Bool = false,
}

pub data Account {
  pid: Pid,
  is_runnable: Bool = false,
  // Programs that are waiting for a first core are served in order of their tickets.
  ticket: Int = 0,
  cores: Size = 0,
  // A core that's assigned stays idle until the program starts a worker on it, at a safe point.
  workers: Size = 0,
  curve: Curve = Curve.new(),
}

pub fn Account.is_waiting(self) -> Bool { @is_runnable and @cores == 0 }

// What the program would gain from one more core, if it had `cores`.
pub fn Account.gain(self, cores: Int) -> Gain { @curve.gain(cores) }

// What the program would lose with its last core.
pub fn Account.loss(self) -> Gain { @gain(@cores - 1) }

pub type Ledger {
  pub readonly total: Size,
  pub readonly free: Size,
  // A program's position in this list is its slot.
  pub readonly accounts: List<Account> = [],
  // The moves that the host hasn't collected yet.
  pub readonly moves: List<Move> = [],
  tickets: Int = 0,
}
  claim @free + @accounts.sum(account => account.cores) == @total
  claim every account in @accounts {
    account.workers <= account.cores and (account.is_runnable or account.cores == 0)
  }
  // A program only goes without while no core is free and nobody has two.
  claim every account in @accounts {
    if account.is_waiting() {
      @free == 0 and every other in @accounts { other.cores <= 1 }
    }
  }

pub fn Ledger.new(total: Size) -> Ledger {
  claim result.total == total

  Ledger { total, free: total }
}

// Adds a program, asleep, in the last slot.
pub fn Ledger.open(edit self, pid: Pid) { @accounts.push(Account { pid }) }

// Removes a program that's asleep. The one in the last slot takes its place.
pub fn Ledger.close(edit self, slot: Size) {
  require slot < @accounts.size, not @accounts[slot].is_runnable

  _ = @accounts.swap_remove(slot)
}

// Makes a program runnable, and finds it a core at once if anyone can spare one.
pub fn Ledger.wake(edit self, slot: Size, now: Duration) {
  require slot < @accounts.size

  if @accounts[slot].is_runnable { return }
  move = Move { at: now, donor: none, receiver: @accounts[slot].pid, cores: 1, reason: :first_core }
  if @free > 0 {
    @free -= 1
    @accounts[slot].cores = 1
    @moves.push(move)
  } else if @first_core_donor() is some(donor) {
    interrupts = @accounts[donor].drop_core()
    @accounts[slot].cores = 1
    @moves.push(Move { ..move, donor: @accounts[donor].pid, interrupts })
  }

  @tickets += 1
  @accounts[slot].ticket = @tickets
  @accounts[slot].is_runnable = true
}

// An idle core is preferred, since taking it interrupts nothing, and then the smallest loss.
fn Ledger.first_core_donor(self) -> Size? {
  claim if result is some(slot) {
    slot < @accounts.size and @accounts[slot].cores >= 2
  } else {
    every account in @accounts { account.cores <= 1 }
  }

  var best: Size? = none, best_cost = (true, 0)
  for slot, account in @accounts {
    if account.cores < 2 { continue }
    cost = (account.workers == account.cores, Int(account.loss()))
    if best is none or cost < best_cost { (best, best_cost) = (slot, cost) }
  }

  best
}

// Returns whether the core had a worker on it.
fn Account.drop_core(edit self) -> Bool {
  @cores -= 1
  if @workers <= @cores { return false }
  @workers = @cores
  true
}

// Takes back all of a program's cores. If others are waiting, it had only one, which goes to the
// one that has waited longest.
pub fn Ledger.sleep(edit self, slot: Size, now: Duration) {
  require slot < @accounts.size

  heir = @longest_waiting()
  cores = @accounts[slot].cores
  move = Move { at: now, donor: @accounts[slot].pid, receiver: none, cores, reason: :released }
  @accounts[slot].is_runnable = false
  @accounts[slot].cores = 0
  @accounts[slot].workers = 0
  if cores == 0 { return }
  if heir is some(next) {
    @accounts[next].cores = 1
    @moves.push(Move { ..move, receiver: @accounts[next].pid, reason: :first_core })
  } else {
    @free += cores
    @moves.push(move)
  }
}

fn Ledger.longest_waiting(self) -> Size? {
  var best: Size? = none, best_ticket = 0
  for slot, account in @accounts {
    if account.is_waiting() and (best is none or account.ticket < best_ticket) {
      (best, best_ticket) = (slot, account.ticket)
    }
  }

  best
}

pub fn Ledger.take_moves(edit self) -> List<Move> { replace(edit @moves, []) }
