// Drives the allocator as a host would, with generated calls, and checks the rules in NOTES.md
// after each. The host keeps its own books, from nothing but its calls and the moves that it's
// given.
import corescale { Allocator, Move, Policy, Problem, Settings, Speedup, Status }
import random

const pids = 5

type Who = Int where 0 <= it < pids
type Count = Int where 1 <= it <= 12

// Any of these can be made at any time, so some are about a program that isn't there, or already
// is.
type Call =
  | admit(Who)
  | exit(Who)
  | sleep(Who)
  | wake(Who)
  | limit(Who, Count)
  | report(Who, u8)
  | safe_point(Who)
  | tick

// A backdated call has a time that's just before that of the last call that was accepted.
type Step = call(Call) | backdated(Call) | pass(Count)

data Books {
  is_admitted: Bool = false,
  is_runnable: Bool = false,
  limit: Int = 12,
  cores: Int = 0,
  workers: Int = 0,
  // When the host first saw the request that's pending.
  asked_at: Duration? = none,
}

type Host {
  total: Int,
  settings: Settings,
  allocator: Allocator,
  free: Int,
  books: [Books; pids] = [Books {}; pids],
  now: Duration = 0s,
  last_call: Duration = 0s,
  seen: Set<Text> = Set(),
}

fn Host.new(total: Count, policy: Policy, margin: Size, grace: Duration) -> Host {
  settings = Settings {
    policy,
    margin,
    grace,
    window: 2ms,
    trial_interval: 20ms,
    trial_timeout: 10ms,
  }

  Host { total, settings, allocator: Allocator.new(total, settings), free: total }
}

fn Host.step(edit self, step: Step) {
  match step {
    :call(call) => @call(call, @now)
    :backdated(call) => @call(call, @last_call - 1us)
    :pass(ms) => @now += ms * 1ms
  }
}

fn Host.call(edit self, call: Call, at: Duration) {
  if @problem_with(call, at) is some(problem) {
    @seen.add("{problem}")
    before = @view()
    expect @send(call, at) fails problem
    expect @view() == before and @allocator.take_moves() == []
    return
  }

  @send(call, at)
  @last_call = at
  for move in @allocator.take_moves() {
    @check_move(move)
    @apply(move)
  }

  @check_state()
}

// All that a host can look at.
data View { free: Size, next_tick: Duration, programs: List<(Status?, List<Speedup>?)> }

fn Host.view(self) -> View {
  programs = List.filled_by(pids, pid => (@allocator.status(pid), @allocator.speedups(pid)))
  View { free: @allocator.free_cores(), next_tick: @allocator.next_tick, programs }
}

fn Host.problem_with(self, call: Call, at: Duration) -> Problem? {
  match call {
    :admit(pid) if @books[pid].is_admitted => :already_admitted(pid)
    :exit(pid) | :sleep(pid) | :wake(pid) | :limit(pid, _) | :report(pid, _) | :safe_point(pid)
      if not @books[pid].is_admitted => :unknown_program(pid)
    else => if at < @last_call { :clock_went_back } else { none }
  }
}

fn Host.send(edit self, call: Call, at: Duration) {
  match call {
    :admit(pid) => {
      @allocator.admit(pid, 12, at)
      @books[pid] = Books { is_admitted: true, is_runnable: true }
    }
    :exit(pid) => {
      @allocator.exit(pid, at)
      @books[pid] = Books { cores: @books[pid].cores }
    }
    :sleep(pid) => {
      @allocator.sleep(pid, at)
      @books[pid].is_runnable = false
      @books[pid].workers = 0
    }
    :wake(pid) => {
      @allocator.wake(pid, at)
      @books[pid].is_runnable = true
    }
    :limit(pid, limit) => {
      @allocator.set_limit(pid, limit, at)
      @books[pid].limit = limit
      @books[pid].workers = min(@books[pid].workers, limit)
    }
    :report(pid, work) => @allocator.report(pid, work, at)
    :safe_point(pid) => {
      workers = @allocator.safe_point(pid, at)
      expect workers >= @books[pid].workers - 1
      @books[pid].workers = workers
    }
    :tick => {
      @allocator.tick(at)
      expect @allocator.next_tick > at
    }
  }
}

fn Host.margin(self) -> Size {
  if @settings.policy is :measured { @settings.margin } else { 0 }
}

fn Host.check_move(edit self, move: Move) {
  expect move.at == @now
  match move.reason {
    :first_core => {
      @seen.add("first core")
      expect move.cores == 1 and move.receiver is some(pid) and @books[pid].cores == 0
    }
    :released => {
      expect move.receiver is none
        and move.donor is some(pid)
        and @books[pid].cores - move.cores
          == if @books[pid].is_runnable { @books[pid].limit } else { 0 }
    }
    :spare(gain) => {
      @seen.add("spare")
      expect move.donor is none and gain > 0 and @is_gain(move.receiver, 0, gain)
      @check_nobody_gains_more(gain)
    }
    :trade(trade) => {
      @seen.add("trade")
      expect move.cores == 1 and trade.gain - trade.loss > @margin()
      expect @is_gain(move.receiver, 0, trade.gain) and @is_gain(move.donor, -1, trade.loss)
      @check_nobody_gains_more(trade.gain)
    }
    :trial(trial) => {
      @seen.add("trial")
      expect @settings.policy is :measured
      cores = @books[trial.pid].cores
      expect @allocator.status(trial.pid)?.trial == trial.cores
      expect (if cores < trial.cores { move.receiver } else { move.donor }) == trial.pid
      expect cores != trial.cores
    }
  }

  if move.interrupts and move.reason is not :first_core and move.donor is some(pid) {
    @seen.add("interruption")
    expect move.reason is :trade(_)
    expect @now >= (@books[pid].asked_at else @now) + @settings.grace
  }
}

// The gain of the core after `cores`, worked out the plain way from the table that a host can see.
fn plain_gain(table: [Speedup], cores: Int) -> F64 {
  last = table.last() else return 0.0
  if table.size == 1 {
    return if cores == 1 { 1000.0 } else { 0.0 }
  }

  within = min(cores, last.cores - 1)
  var least = F64.infinity()
  for from in table.filter(point => point.cores <= within) {
    var steepest = -F64.infinity()
    for to in table.filter(point => point.cores > within) {
      steepest = max(steepest, F64(to.speedup - from.speedup) / F64(to.cores - from.cores))
    }

    least = min(least, steepest)
  }

  if cores < 2 * last.cores { least } else { min(least, 0.0) }
}

// A table's speedups are each rounded by up to a half, and so is a move's gain. An equal split's
// gains are exact.
fn Host.rounding(self) -> F64 {
  if @settings.policy is :measured { 1.501 } else { 0.0 }
}

fn Host.gain(self, pid: Int, offset: Int) -> F64 {
  cores = @books[pid].cores + offset
  match @settings.policy {
    :measured => plain_gain(@allocator.speedups(pid) else [], cores)
    :equal_split => F64(@total - cores)
  }
}

fn Host.is_gain(self, party: Int?, offset: Int, gain: Int) -> Bool {
  pid = party else return gain == 0
  (@gain(pid, offset) - F64(gain)).abs() <= @rounding()
}

fn Host.check_nobody_gains_more(self, gain: Int) {
  for pid, books in @books {
    if books.is_runnable and books.cores < books.limit and @allocator.status(pid)?.trial is none {
      expect @gain(pid, 0) <= F64(gain) + @rounding()
    }
  }
}

fn Host.apply(edit self, move: Move) {
  if move.donor is some(pid) {
    @books[pid].cores -= move.cores
    @books[pid].workers -= Int(move.interrupts)
  } else {
    @free -= move.cores
  }

  if move.receiver is some(pid) { @books[pid].cores += move.cores } else { @free += move.cores }
}

fn Host.check_state(edit self) {
  expect @free == @allocator.free_cores() and @free >= 0
  expect @free + @books.sum(books => books.cores) == @total
  runnable = @books.count(books => books.is_runnable)
  expect @books.count(books => books.cores > 0) == min(runnable, @total)
  for pid, edit books in @books {
    status = @allocator.status(pid)
    expect (status is not none) == books.is_admitted
    expect (status?.cores else 0) == books.cores and (status?.workers else 0) == books.workers
    expect books.workers <= books.cores <= if books.is_runnable { books.limit } else { 0 }
    if @settings.policy is :equal_split {
      expect status?.trial is none and (@allocator.speedups(pid) else []).is_empty()
    }

    if status is some(known) and known.request is some(request) {
      expect @allocator.next_tick <= request.deadline
      books.asked_at = books.asked_at else @now
    } else {
      books.asked_at = none
    }
  }
}

test "the rules hold after any calls" (
  total: Count,
  policy: Policy,
  margin: u8,
  grace: u8,
  steps: List<Step>,
) {
  var host = Host.new(total, policy, margin, Int(grace) * 1ms)
  for step in steps { host.step(step) }
}

// Generated lists are too short for programs to be measured, to grow and to be tried.
fn long_run(seed: u64, total: Count, policy: Policy, margin: Size, grace: Duration) -> Host {
  var host = Host.new(total, policy, margin, grace), rng = random.new(seed)
  for _ in 0..1800 {
    pid = rng.below(pids)
    call: Call = match rng.below(93) {
      0..=1 => :admit(pid)
      2 => :exit(pid)
      3 => :sleep(pid)
      4..=5 => :wake(pid)
      6..=7 => :limit(pid, rng.between(1, 12))
      8..=47 => :report(pid, u8(rng.below(20 * host.books[pid].workers + 1)))
      48..=72 => :safe_point(pid)
      else => :tick
    }

    host.step(match rng.below(100) {
      0..=2 => :backdated(call)
      3..=12 => :pass(rng.between(1, 3))
      else => :call(call)
    })
  }

  host
}

type Grace = Int where 0 <= it <= 9

test "the rules hold in long runs" (seed: u64, total: Count, margin: u8, grace: Grace) {
  for policy in Policy.all { _ = long_run(seed, total, policy, margin, grace * 1ms) }
}

test "a long run reaches each kind of move, and each refusal" {
  seen = long_run(1, 10, :measured, 50, 3ms).seen
  for kind in ["first core", "spare", "trade", "trial", "interruption"] { expect seen.has(kind) }
  expect seen.has("there's no program 0") and seen.has("there's already a program 0")
  expect seen.has("the time is earlier than in a previous call")
}

test "a long run of the equal split reaches each kind of move but a trial's" {
  seen = long_run(1, 10, :equal_split, 50, 3ms).seen
  for kind in ["first core", "spare", "trade", "interruption"] { expect seen.has(kind) }
}
