// Drives the allocator as a host would, with generated calls, and checks the rules in NOTES.md
// after each. The host keeps its own books, from nothing but its calls and the moves that it's
// given.
import corescale { Allocator, Move, Settings, Speedup }
import random

const pids = 5

type Who = Int where 0 <= it < pids
type Count = Int where 1 <= it <= 12

type Call =
  | toggle(Who)
  | nap(Who)
  | limit(Who, Count)
  | report(Who, u8)
  | safe_point(Who)
  | pass(Count)
  | tick

data Books {
  is_admitted: Bool = false,
  is_runnable: Bool = false,
  limit: Int = 12,
  cores: Int = 0,
  workers: Int = 0,
  // When the host first saw the request that's pending.
  asked_at: Duration? = none,
}

type Host {
  total: Int,
  settings: Settings,
  allocator: Allocator,
  free: Int,
  books: [Books; pids] = [Books {}; pids],
  now: Duration = 0s,
  seen: Set<Text> = Set(),
}

fn Host.new(total: Count, margin: Size, grace: Duration) -> Host {
  settings = Settings { margin, grace, window: 2ms, trial_interval: 20ms, trial_timeout: 10ms }
  Host { total, settings, allocator: Allocator.new(total, settings), free: total }
}

fn Host.call(edit self, call: Call) {
  match call {
    :toggle(pid) => {
      admits = not @books[pid].is_admitted
      if admits { @allocator.admit(pid, 12, @now) } else { @allocator.exit(pid, @now) }
      @books[pid] = Books { is_admitted: admits, is_runnable: admits, cores: @books[pid].cores }
    }
    :nap(pid) => if @books[pid].is_admitted {
      wakes = not @books[pid].is_runnable
      if wakes { @allocator.wake(pid, @now) } else { @allocator.sleep(pid, @now) }
      @books[pid].is_runnable = wakes
      @books[pid].workers = 0
    }
    :limit(pid, limit) => if @books[pid].is_admitted {
      @allocator.set_limit(pid, limit, @now)
      @books[pid].limit = limit
      @books[pid].workers = min(@books[pid].workers, limit)
    }
    :report(pid, work) => if @books[pid].is_admitted { @allocator.report(pid, work, @now) }
    :safe_point(pid) => if @books[pid].is_admitted {
      workers = @allocator.safe_point(pid, @now)
      expect workers >= @books[pid].workers - 1
      @books[pid].workers = workers
    }
    :pass(ms) => @now += ms * 1ms
    :tick => {
      @allocator.tick(@now)
      expect @allocator.next_tick > @now
    }
  }

  for move in @allocator.take_moves() {
    @check_move(move)
    @apply(move)
  }

  @check_state()
}

fn Host.check_move(edit self, move: Move) {
  expect move.at == @now
  match move.reason {
    :first_core => {
      @seen.add("first core")
      expect move.cores == 1 and move.receiver is some(pid) and @books[pid].cores == 0
    }
    :released => {
      expect move.receiver is none
        and move.donor is some(pid)
        and @books[pid].cores - move.cores
          == if @books[pid].is_runnable { @books[pid].limit } else { 0 }
    }
    :spare(gain) => {
      @seen.add("spare")
      expect move.donor is none and gain > 0 and @is_gain(move.receiver, 0, gain)
      @check_nobody_gains_more(gain)
    }
    :trade(trade) => {
      @seen.add("trade")
      expect move.cores == 1 and trade.gain - trade.loss > @settings.margin
      expect @is_gain(move.receiver, 0, trade.gain) and @is_gain(move.donor, -1, trade.loss)
      @check_nobody_gains_more(trade.gain)
    }
    :trial(trial) => {
      @seen.add("trial")
      cores = @books[trial.pid].cores
      expect @allocator.status(trial.pid)?.trial == trial.cores
      expect (if cores < trial.cores { move.receiver } else { move.donor }) == trial.pid
      expect cores != trial.cores
    }
  }

  if move.interrupts and move.reason is not :first_core and move.donor is some(pid) {
    @seen.add("interruption")
    expect move.reason is :trade(_)
    expect @now >= (@books[pid].asked_at else @now) + @settings.grace
  }
}

// The gain of the core after `cores`, worked out the plain way from the table that a host can see.
fn plain_gain(table: [Speedup], cores: Int) -> F64 {
  last = table.last() else return 0.0
  if table.size == 1 {
    return if cores == 1 { 1000.0 } else { 0.0 }
  }

  within = min(cores, last.cores - 1)
  var least = F64.infinity()
  for from in table.filter(point => point.cores <= within) {
    var steepest = -F64.infinity()
    for to in table.filter(point => point.cores > within) {
      steepest = max(steepest, F64(to.speedup - from.speedup) / F64(to.cores - from.cores))
    }

    least = min(least, steepest)
  }

  if cores < 2 * last.cores { least } else { min(least, 0.0) }
}

// A table's speedups are each rounded by up to a half, and so is a move's gain.
const rounding = 1.501

fn Host.gain(self, pid: Int, offset: Int) -> F64 {
  plain_gain(@allocator.speedups(pid) else [], @books[pid].cores + offset)
}

fn Host.is_gain(self, party: Int?, offset: Int, gain: Int) -> Bool {
  pid = party else return gain == 0
  (@gain(pid, offset) - F64(gain)).abs() <= rounding
}

fn Host.check_nobody_gains_more(self, gain: Int) {
  for pid, books in @books {
    if books.is_runnable and books.cores < books.limit and @allocator.status(pid)?.trial is none {
      expect @gain(pid, 0) <= F64(gain) + rounding
    }
  }
}

fn Host.apply(edit self, move: Move) {
  if move.donor is some(pid) {
    @books[pid].cores -= move.cores
    @books[pid].workers -= Int(move.interrupts)
  } else {
    @free -= move.cores
  }

  if move.receiver is some(pid) { @books[pid].cores += move.cores } else { @free += move.cores }
}

fn Host.check_state(edit self) {
  expect @free == @allocator.free_cores() and @free >= 0
  expect @free + @books.sum(books => books.cores) == @total
  runnable = @books.count(books => books.is_runnable)
  expect @books.count(books => books.cores > 0) == min(runnable, @total)
  for pid, edit books in @books {
    status = @allocator.status(pid)
    expect (status is not none) == books.is_admitted
    expect (status?.cores else 0) == books.cores and (status?.workers else 0) == books.workers
    expect books.workers <= books.cores <= if books.is_runnable { books.limit } else { 0 }
    if status is some(known) and known.request is some(request) {
      expect @allocator.next_tick <= request.deadline
      books.asked_at = books.asked_at else @now
    } else {
      books.asked_at = none
    }
  }
}

test "the rules hold after any calls" (total: Count, margin: u8, grace: u8, calls: List<Call>) {
  var host = Host.new(total, margin, Int(grace) * 1ms)
  for call in calls { host.call(call) }
}

// Generated lists are too short for programs to be measured, to grow and to be tried.
fn long_run(seed: u64, total: Count, margin: Size, grace: Duration) -> Host {
  var host = Host.new(total, margin, grace), rng = random.new(seed)
  for _ in 0..1500 {
    pid = rng.below(pids)
    host.call(match rng.below(100) {
      0..=1 => :toggle(pid)
      2 => :nap(pid)
      3..=4 => :limit(pid, rng.between(1, 12))
      5..=44 => :report(pid, u8(rng.below(20 * host.books[pid].workers + 1)))
      45..=69 => :safe_point(pid)
      70..=79 => :pass(rng.between(1, 3))
      else => :tick
    })
  }

  host
}

type Grace = Int where 0 <= it <= 9

test "the rules hold in long runs" (seed: u64, total: Count, margin: u8, grace: Grace) {
  _ = long_run(seed, total, margin, grace * 1ms)
}

test "a long run reaches each kind of move" {
  expect long_run(1, 10, 50, 3ms).seen
    == Set.of<Text>(["first core", "spare", "trade", "trial", "interruption"])
}
