// The record of who holds which cores. Only this module can move one, so the rules that must always
// hold are claimed here, and the code that decides what to try can't break them.
part rules

import ./floor { Floor, FloorState }
import ./meter { Stretch }
import ./ranking { Ranking, Score, absent }
import ./speedup { Curve, Gain }

// The caller's own number for a program.
pub type Pid = Int

// The most cores that a program can use at present.
pub type Limit = Int where 1 <= it <= 1 << 56

// Why cores moved. Gains and losses are in thousandths of a program's speed on one core.
pub type Reason =
  // The receiver was runnable and had no core.
  | first_core
  // The donor slept, or lowered its limit.
  | released
  // The core was free, and the receiver had the highest gain, which is this.
  | spare(Int)
  // The receiver's gain exceeded the donor's loss by more than the margin. The pool gains nothing.
  | trade(Trade)
  // The move brought the program that's on trial nearer to the count that's being tried.
  | trial(Trial)

pub data Trade { gain: Int, loss: Int }
pub data Trial { pid: Pid, cores: Size }

// Outweighs any gain and any margin.
const overriding = 1 << 60

// A donor or a receiver that's none is the pool of free cores.
pub data Move {
  at: Duration,
  donor: Pid?,
  receiver: Pid?,
  cores: Size,
  reason: Reason,
  // One of the donor's workers lost its core in the middle of a job.
  interrupts: Bool = false,
}

// How a program's gains are estimated. For an equal split, its gain is the number of the machine's
// cores that it lacks, so the program with the fewest always gains most.
pub type Estimate = measured(Curve) | stalled(Curve) | equal_split(Size)

pub data Account {
  pid: Pid,
  is_runnable: Bool = false,
  // Programs that are waiting for a first core are served in order of their tickets.
  ticket: Int = 0,
  cores: Size = 0,
  // A core that's assigned stays idle until the program starts a worker on it, at a safe point.
  workers: Size = 0,
  // How many of its idle cores came by a trial's move.
  from_trial: Size = 0,
  // When the number of workers last changed, and the stretch that ended then.
  steady_since: Duration = 0s,
  earlier: Stretch = Stretch {},
  // How many seconds its workers had run for by then, in all.
  worked: F64 = 0.0,
  // How many workers the program has been asked to release, and when its grace period ends.
  owed: Size = 0,
  deadline: Duration = 0s,
  limit: Limit,
  floor: FloorState = FloorState.new(1),
  estimate: Estimate = :measured(Curve.new()),
  // The count that's being tried. The program is held to it, whatever the estimates say.
  trial: Size? = none,
}

pub fn Account.is_waiting(self) -> Bool { @is_runnable and @cores == 0 }

pub fn Account.has_idle_core(self) -> Bool { @workers < @cores }

pub fn Account.is_stalled(self) -> Bool { @estimate is :stalled(_) }

// How many more cores it could use.
fn Account.room(self) -> Int {
  if @is_runnable and not @is_stalled() { @limit - @cores } else { 0 }
}

fn Account.is_above_floor(self) -> Bool { @cores > @floor.held }

// What its floor does for a program's last core. A floor is for a program that's getting work done,
// so one that has stalled `gives_way` to a program that gains.
type Standing = above_floor | gives_way | kept

fn Account.standing(self, cores: Size) -> Standing {
  if cores > @floor.held { return :above_floor }
  if @is_stalled() and cores > 1 { :gives_way } else { :kept }
}

// How many of its cores its floor keeps.
pub fn Account.kept(self) -> Size { min(@cores, @floor.held) }

// The count to try in place of this one, so that the program isn't taken below its floor. There's
// none if that would measure nothing new, or if the trial was for the baseline.
pub fn Account.within_floor(self, count: Size) -> Size? {
  if count >= @kept() { return count }
  if count > 1 and @is_above_floor() { @floor.held } else { none }
}

pub fn Account.is_overdue(self, now: Duration) -> Bool { @owed > 0 and now >= @deadline }

// The stretch that leads up to this moment. A change at this very moment isn't part of it, so it
// makes no difference whether the host reports just before a change or just after.
pub fn Account.stretch_to(self, now: Duration) -> Stretch {
  if now > @steady_since { Stretch { workers: @workers, since: @steady_since } } else { @earlier }
}

pub fn Account.worker_seconds(self, now: Duration) -> F64 {
  @worked + F64(@workers) * (now - @steady_since).float_seconds()
}

// What the program would gain from one more core, if it had `cores`.
pub fn Account.gain(self, cores: Size) -> Gain {
  match @estimate {
    :measured(curve) | :stalled(curve) => curve.gain(cores)
    :equal_split(total) => total - cores
  }
}

// What the program would lose with its last core.
pub fn Account.loss(self) -> Gain { @gain(@cores - 1) }

// How much the program would want one more core if it had `cores`, or none if it wouldn't. A tie
// goes to the program that has fewer.
pub fn Account.bid(self, cores: Size) -> Score? {
  if not @is_runnable or cores >= @limit { return none }
  value: Int = if @trial is some(tried) {
    if cores < tried { overriding } else { 0 }
  } else {
    @gain(cores)
  }

  if value > 0 { Score { value, tie: -cores } } else { none }
}

// How readily the program would give up a core if it had `cores`, which is minus its loss, or none
// if its floor or a trial holds it. A tie goes to the program that has more.
pub fn Account.offer(self, cores: Size) -> Score? {
  if cores <= (@trial else 1) { return none }
  match @standing(cores) {
    :above_floor => Score { value: -@gain(cores - 1), tie: cores }
    // With no loss to be rid of, only another's gain can beat the margin.
    :gives_way => Score { value: 0, tie: cores }
    :kept => none
  }
}

pub type Ledger {
  pub readonly total: Size,
  pub readonly margin: Size,
  pub readonly grace: Duration,
  pub readonly free: Size,
  // A program's position in this list is its slot.
  pub readonly accounts: List<Account> = [],
  // The moves that the host hasn't collected yet.
  pub readonly moves: List<Move> = [],
  // The moves that it has. Only proofs keep them.
  pub readonly taken: ProofOnly<List<Move>> = proof_only([]),
  tickets: Int = 0,
  // Each slot's bid for its next core.
  bids: Ranking = Ranking.new(),
}
  claim @free + @accounts.sum(account => account.cores) == @total
  claim every account in @accounts {
    account.workers <= account.cores <= account.limit
      and (account.is_runnable or account.cores == 0)
  }
  // A program only goes without while no core is free and nobody has two.
  claim every account in @accounts {
    if account.is_waiting() {
      @free == 0 and every other in @accounts { other.cores <= 1 }
    }
  }
  claim @tickets >= 0 and every account in @accounts { account.ticket <= @tickets }
  claim is_ranked(@bids, @accounts)
  claim has_one_trial_at_most(@accounts)
  claim has_distinct_pids(@accounts)
  claim @free == @total + net_change(@taken + @moves, none) and adds_up(@taken + @moves, @accounts)
  claim every method except [take_moves] { @taken == old @taken }
  claim every method except [open, close, take_moves] { is_recorded(old self, self) }
  // The methods that are left out add or remove a program, or act on a program's own wish to run
  // or to stop. Each has its own claim about what happens to the others.
  claim every method except [open, close, wake, sleep, set_limit] { keeps_margin(old self, self) }
  claim every method except [open, close, wake, sleep, set_limit] { keeps_floors(old self, self) }
  claim every method except [open, close, wake, sleep, set_limit] { spares_stalled(old self, self) }
  claim every method except [open, close, wake, sleep, set_limit, stop_worker, pass_core] {
    stops_no_worker((old self).accounts, @accounts, none)
  }

  claim every method except [open, close, wake, sleep, set_limit, stop_worker] {
    interrupts_only_for_gain(old self, self)
  }

  claim every method except [open, close, wake, sleep, set_limit] {
    goes_to_highest_gain(old self, self)
  }

  claim every method except [open, close, take_moves] { credits_only_trials(old self, self) }
  claim every method except [open, close, ask] {
    adds_no_request((old self).accounts, @accounts, none)
  }
  claim every method except [open, close, wake, sleep, set_limit, set_trial] {
    has_same_programs(old self, self)
  }

  claim every method except [open, close, wake] {
    every slot, was in old @accounts { @accounts[slot].ticket == was.ticket }
  }

  claim every method except [open, close] {
    every slot, was in old @accounts { @accounts[slot].floor.given == was.floor.given }
  }

  claim every method {
    @total == old @total and @margin == old @margin and @grace == old @grace
  }

spec fn is_ranked(bids: Ranking, accounts: [Account]) -> Bool {
  bids.slots() == accounts.size and every slot, account in accounts {
    bids.score(slot) == (account.bid(account.cores) else absent)
  }
}

spec fn has_one_trial_at_most(accounts: [Account]) -> Bool {
  every slot, account in accounts {
    every other, rival in accounts {
      account.trial is none or rival.trial is none or slot == other
    }
  }
}

spec fn has_distinct_pids(accounts: [Account]) -> Bool {
  every slot, account in accounts {
    every other, rival in accounts { account.pid != rival.pid or slot == other }
  }
}

pub fn Ledger.new(total: Size, margin: Size, grace: Duration) -> Ledger {
  claim result.total == total and result.margin == margin and result.grace == grace

  Ledger { total, margin, grace, free: total }
}

// Adds a program, asleep, in the last slot.
pub fn Ledger.open(edit self, pid: Pid, limit: Limit, floor: Floor = 1) {
  proved require every account in @accounts { account.pid != pid }
  claim identical(@accounts, old @accounts + [Account { pid, limit, floor: FloorState.new(floor) }])
    and @moves == old @moves

  @accounts.push(Account { pid, limit, floor: FloorState.new(floor) })
  rank_all(edit @bids, @accounts)
}

// Removes a program that's asleep. The one in the last slot takes its place.
pub fn Ledger.close(edit self, slot: Size) {
  require slot < @accounts.size, not @accounts[slot].is_runnable
  claim identical(@accounts, (old @accounts).swap_removed(slot)) and @moves == old @moves

  _ = @accounts.swap_remove(slot)
  rank_all(edit @bids, @accounts)
}

// These two are called while the ledger's claims don't hold, so they can't be its methods.
fn rank(edit bids: Ranking, accounts: [Account], slot: Size) {
  bids.set(slot, accounts[slot].bid(accounts[slot].cores))
}

fn rank_all(edit bids: Ranking, accounts: [Account]) {
  claim is_ranked(bids, accounts)

  bids.fill(accounts.size, slot => accounts[slot].bid(accounts[slot].cores))
}

// Makes a program runnable, and finds it a core at once if anyone can spare one.
pub fn Ledger.wake(edit self, slot: Size, now: Duration) {
  require slot < @accounts.size
  claim @accounts.size == old @accounts.size and @accounts[slot].is_runnable
  claim reports_interruptions(old self, self)
  claim is_dated(old @moves, @moves, now)
  claim every other, account in old @accounts {
    @accounts[other].limit == account.limit
      and (other == slot or @accounts[other].is_runnable == account.is_runnable)
  }

  // One core at most is taken, and only if it had none and none was free.
  claim @accounts[slot].cores <= max(old @accounts[slot].cores, 1) and @free <= old @free
  claim every other, account in old @accounts {
    @accounts[other].cores <= account.cores or other == slot
  }

  claim every other, account in old @accounts {
    account.workers - @accounts[other].workers <= max(account.cores - @accounts[other].cores, 0)
  }

  claim if old @free > 0 or old @accounts[slot].cores > 0 {
    takes_no_core(old @accounts, @accounts, none)
      and stops_no_worker(old @accounts, @accounts, none)
  }

  // It's taken from the program that can best spare it.
  claim every donor, account in old @accounts {
    if @accounts[donor].cores < account.cores {
      every rival in old @accounts { not spares_more_easily(rival, account) }
    }
  }

  // Nobody is taken below its floor while another has more than its own.
  claim every donor, account in old @accounts {
    if @accounts[donor].cores < min(account.cores, account.floor.held) {
      every rival in old @accounts { rival.cores <= rival.floor.held }
    }
  }

  // It goes to the back of the queue, and nobody else's place changes.
  claim every other, account in old @accounts {
    if other == slot and not account.is_runnable {
      every rival in old @accounts { rival.ticket < @accounts[slot].ticket }
    } else {
      @accounts[other].ticket == account.ticket
    }
  }

  if @accounts[slot].is_runnable { return }
  move = Move { at: now, donor: none, receiver: @accounts[slot].pid, cores: 1, reason: :first_core }
  if @free > 0 {
    @free -= 1
    @accounts[slot].cores = 1
    @moves.push(move)
  } else if @first_core_donor() is some(donor) {
    interrupts = @accounts[donor].drop_core(now)
    @accounts[slot].cores = 1
    @moves.push(Move { ..move, donor: @accounts[donor].pid, interrupts })
  }

  @tickets += 1
  @accounts[slot].ticket = @tickets
  @accounts[slot].is_runnable = true
  rank_all(edit @bids, @accounts)
}

// A floor only gives way if the newcomer would otherwise have no core.
fn Ledger.first_core_donor(self) -> Size? {
  claim if result is some(slot) {
    slot < @accounts.size
      and @accounts[slot].cores >= 2
      and every rival in @accounts { not spares_more_easily(rival, @accounts[slot]) }
  } else {
    every account in @accounts { account.cores <= 1 }
  }

  var best: Size? = none, best_cost = (true, true, 0)
  for slot, account in @accounts {
    invariant if best is some(donor) {
      donor < slot
        and @accounts[donor].cores >= 2
        and best_cost == @accounts[donor].first_core_cost()
        and every rival in @accounts[..slot] { not spares_more_easily(rival, @accounts[donor]) }
    } else {
      every rival in @accounts[..slot] { rival.cores <= 1 }
    }

    if account.cores < 2 { continue }
    cost = account.first_core_cost()
    if best is none or cost < best_cost { (best, best_cost) = (slot, cost) }
  }

  best
}

fn Account.first_core_cost(self) -> (Bool, Bool, Int) {
  (not @is_above_floor(), not @has_idle_core(), @loss())
}

// Returns whether the core had a worker on it.
fn Account.drop_core(edit self, now: Duration) -> Bool {
  @cores -= 1
  is_busy = @workers > @cores
  @set_workers(min(@workers, @cores), now)
  is_busy
}

fn Account.add_core(edit self, reason: Reason) {
  @cores += 1
  if reason is :trial(_) { @from_trial += 1 }
}

// A worker that stops, for whatever reason, counts toward those that are owed.
fn Account.set_workers(edit self, workers: Size, now: Duration) {
  if workers != @workers {
    (@earlier, @worked, @steady_since) = (@stretch_to(now), @worker_seconds(now), now)
  }

  if workers < @workers { @owed = max(@owed - (@workers - workers), 0) }
  @workers = workers
  @from_trial = min(@from_trial, @cores - workers)
}

// Takes back all of a program's cores. If others are waiting, it had only one, which goes to the
// one that has waited longest.
pub fn Ledger.sleep(edit self, slot: Size, now: Duration) {
  require slot < @accounts.size
  claim takes_no_core(old @accounts, @accounts, slot)
    and stops_no_worker(old @accounts, @accounts, slot)
  claim not @accounts[slot].is_runnable
  claim every next, account in old @accounts {
    if @accounts[next].cores > account.cores { is_first_in_queue(account, old @accounts) }
  }

  claim is_dated(old @moves, @moves, now)

  heir = @longest_waiting()
  cores = @accounts[slot].cores
  move = Move { at: now, donor: @accounts[slot].pid, receiver: none, cores, reason: :released }
  @accounts[slot].is_runnable = false
  @accounts[slot].cores = 0
  @accounts[slot].set_workers(0, now)
  if cores > 0 {
    if heir is some(next) {
      @accounts[next].cores = 1
      @moves.push(Move { ..move, receiver: @accounts[next].pid, reason: :first_core })
    } else {
      @free += cores
      @moves.push(move)
    }
  }

  rank_all(edit @bids, @accounts)
}

fn Ledger.longest_waiting(self) -> Size? {
  claim if result is some(slot) {
    slot < @accounts.size and is_first_in_queue(@accounts[slot], @accounts)
  } else {
    every account in @accounts { not account.is_waiting() }
  }

  var best: Size? = none, best_ticket = 0
  for slot, account in @accounts {
    invariant if best is some(first) {
      first < slot
        and best_ticket == @accounts[first].ticket
        and is_first_in_queue(@accounts[first], @accounts[..slot])
    } else {
      every rival in @accounts[..slot] { not rival.is_waiting() }
    }

    if account.is_waiting() and (best is none or account.ticket < best_ticket) {
      (best, best_ticket) = (slot, account.ticket)
    }
  }

  best
}

pub fn Ledger.set_estimate(edit self, slot: Size, estimate: Estimate) {
  @accounts[slot].estimate = estimate
  rank(edit @bids, @accounts, slot)
}

// Records that a measurement shows a program to have a use for this many cores.
pub fn Ledger.review_floor(edit self, slot: Size, useful_cores: Floor) {
  @accounts[slot].floor.review(useful_cores)
}

// Marks the start of a trial, or with none, its end. The cores stay where the trial left them,
// until the margin says otherwise.
pub fn Ledger.set_trial(edit self, slot: Size, cores: Size?) {
  proved require cores is none
    or every other, account in @accounts { other == slot or account.trial is none }

  @accounts[slot].trial = cores
  rank(edit @bids, @accounts, slot)
}

// Frees any cores above the limit. The program has already stopped the workers that were on them.
pub fn Ledger.set_limit(edit self, slot: Size, limit: Limit, now: Duration) {
  claim takes_no_core(old @accounts, @accounts, slot)
    and stops_no_worker(old @accounts, @accounts, slot)
  claim @accounts[slot].cores == min(old @accounts[slot].cores, limit)
  claim is_dated(old @moves, @moves, now)

  edit account = @accounts[slot]
  account.limit = limit
  if account.cores > limit {
    cores = account.cores - limit
    account.cores = limit
    account.set_workers(min(account.workers, limit), now)
    @free += cores
    @moves.push(Move { at: now, donor: account.pid, receiver: none, cores, reason: :released })
  }

  rank(edit @bids, @accounts, slot)
}

// The program that most wants another core, if any would gain by one.
fn Ledger.highest_bidder(self) -> Size? { (try @bids.best()).slot }

// The same, but passing over a program that only wants the core for a trial.
fn Ledger.highest_bidder_off_trial(edit self) -> Size? {
  first = try @highest_bidder()
  if @accounts[first].trial is none { return first }
  @bids.set(first, none)
  second = @bids.best()?.slot
  rank(edit @bids, @accounts, first)
  second
}

// How many more cores the programs have room for than are free. Only that many are freed from those
// that have stalled. Nobody may gain from them yet, but a trial can't take a hung worker's core.
pub fn Ledger.shortfall(self) -> i128 {
  claim result <= 0 or any account in @accounts { account.room() > 0 }

  var room: i128 = 0
  for account in @accounts { room += account.room() }
  room - @free
}

// Gives one free core to the program that gains most. Returns false if there's no such core, or
// nobody would gain.
pub fn Ledger.grant_spare(edit self, now: Duration) -> Bool {
  claim if result { @free == old @free - 1 } else { identical(self, old self) }
  claim result or @free == 0 or every account in @accounts { not account.would_gain() }
  claim is_dated(old @moves, @moves, now)

  if @free == 0 { return false }
  slot = @highest_bidder() else return false
  edit receiver = @accounts[slot]
  reason = receiver.trial_of_more() else Reason.spare(receiver.gain(receiver.cores))
  receiver.add_core(reason)
  @free -= 1
  @moves.push(Move { at: now, donor: none, receiver: receiver.pid, cores: 1, reason })
  rank(edit @bids, @accounts, slot)
  true
}

// Passes one of a program's cores to the one that gains most, or to the pool if nobody would gain.
// Returns false, and moves nothing, if that's not allowed. The estimates are those of this moment,
// since they may have changed while the donor was getting to a safe point.
pub fn Ledger.pass_core(edit self, donor: Size, now: Duration) -> Bool {
  spec was = old @accounts[donor]
  claim stops_no_worker(old @accounts, @accounts, donor)
  claim if @accounts[donor].workers < was.workers { was.owed > 0 and now >= was.deadline }
  claim @accounts[donor].cores == was.cores - Int(result)
  claim if (old self).uses_spares() { @uses_spares() }
  claim is_dated(old @moves, @moves, now)

  // An overdue core does go, if another program would gain enough from it, and more than its own.
  spec can_spare = was.cores > was.floor.held or (was.cores >= 2 and was.estimate is :stalled(_))
  claim if was.is_overdue(now) and can_spare and was.trial is none {
    result or every rival in old @accounts {
      gain = rival.gain(rival.cores)
      not rival.would_gain()
        or gain - was.gain(was.cores - 1) <= @margin
        or gain <= was.gain(was.cores)
    }
  }

  Handover { receiver, reason } = @handover(donor, now) else return false
  interrupts = @accounts[donor].drop_core(now)
  var move = Move {
    at: now,
    donor: @accounts[donor].pid,
    receiver: none,
    cores: 1,
    reason,
    interrupts,
  }

  if receiver is some(slot) {
    @accounts[slot].add_core(reason)
    move.receiver = @accounts[slot].pid
  } else {
    @free += 1
  }

  @moves.push(move)
  rank(edit @bids, @accounts, donor)
  if receiver is some(slot) { rank(edit @bids, @accounts, slot) }
  true
}

// Whether a program's last core has a worker, and if so, whether its grace period has passed.
type Occupancy = idle | overdue | busy

fn Account.occupancy(self, now: Duration) -> Occupancy {
  if @has_idle_core() { :idle } else if @is_overdue(now) { :overdue } else { :busy }
}

// What a core may be passed on for.
type Terms =
  | stays
  // A trade with a program that gains from it.
  | for_gain
  // That, or a trade with the pool.
  | by_margin
  // Either of those, or a trial.
  | for_anything

table terms(standing: Standing, occupancy: Occupancy) -> Terms {
  :kept        | _        => :stays
  _            | :busy    => :stays
  :gives_way   | _        => :for_gain
  :above_floor | :overdue => :by_margin
  :above_floor | :idle    => :for_anything
}

// A receiver that's none is the pool.
type Handover { receiver: Size?, reason: Reason }

// Where the donor's last core would go now, and why, if it may go anywhere.
fn Ledger.handover(edit self, donor: Size, now: Duration) -> Handover? {
  allowed =
    terms(@accounts[donor].standing(@accounts[donor].cores), @accounts[donor].occupancy(now))
  receiver: Size? = match allowed {
    :stays => return none
    :for_gain => try @highest_bidder_off_trial()
    :by_margin => @highest_bidder_off_trial()
    :for_anything => @highest_bidder()
  }

  if receiver == donor { return none }
  trial = if allowed is :for_anything { @trial_to_pass(donor, receiver) } else { none }
  Handover { receiver, reason: try (trial else @trade(donor, receiver)) }
}

fn Ledger.trial_to_pass(self, donor: Size, receiver: Size?) -> Reason? {
  @accounts[donor].trial_of_fewer() else @accounts[try receiver].trial_of_more()
}

fn Ledger.trade(self, donor: Size, receiver: Size?) -> Reason? {
  if receiver is none and @accounts[donor].is_stalled() and @shortfall() <= 0 { return none }
  loss = @accounts[donor].loss()
  gain: Int = if receiver is some(slot) { @accounts[slot].gain(@accounts[slot].cores) } else { 0 }
  if gain - loss > @margin { :trade(Trade { gain, loss }) } else { none }
}

fn Account.trial_of_more(self) -> Reason? {
  cores = try @trial
  if @cores < cores { :trial(Trial { pid: @pid, cores }) } else { none }
}

fn Account.trial_of_fewer(self) -> Reason? {
  cores = try @trial
  if @cores > cores { :trial(Trial { pid: @pid, cores }) } else { none }
}

// Asks a program to release some workers, or withdraws the request if `count` is 0. A request
// that's pending can shrink but not grow, since the extra workers wouldn't get a whole grace
// period.
pub fn Ledger.ask(edit self, slot: Size, count: Size, now: Duration) {
  require slot < @accounts.size
  claim adds_no_request(old @accounts, @accounts, slot)
  claim if @accounts[slot].owed > old @accounts[slot].owed {
    @accounts[slot].deadline == now + @grace
  }

  claim if old @accounts[slot].owed > 0 { @accounts[slot].deadline == old @accounts[slot].deadline }

  edit account = @accounts[slot]
  if account.owed > 0 {
    account.owed = min(account.owed, count)
  } else {
    account.owed = min(account.workers, count)
    account.deadline = now + @grace
  }
}

// Records that a worker has stopped between jobs, which leaves its core idle.
pub fn Ledger.stop_worker(edit self, slot: Size, now: Duration) {
  require slot < @accounts.size, @accounts[slot].workers > 0
  claim stops_no_worker(old @accounts, @accounts, slot)

  edit account = @accounts[slot]
  account.set_workers(account.workers - 1, now)
}

// Records that the program has started a worker on each of its idle cores.
pub fn Ledger.start_workers(edit self, slot: Size, now: Duration) {
  edit account = @accounts[slot]
  account.set_workers(account.cores, now)
}

pub fn Ledger.take_moves(edit self) -> List<Move> {
  claim result == old @moves and @moves.is_empty() and identical(@accounts, old @accounts)
  claim @taken == old @taken + result

  @taken = proof_only(@taken + @moves)
  replace(edit @moves, [])
}
