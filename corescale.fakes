// How much of a program's floor holds, which a host can't see, for tests that check moves by it.
pub fn useful_floor(allocator: Allocator, pid: Pid) -> Floor? {
  allocator.ledger.accounts[try allocator.slots.get(pid)].floor.held
}
