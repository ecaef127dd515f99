// A stand-in for a program: the work that it does in a window on 1, 2, 3 or more workers.
type Rates = [Int; 8]

const linear: Rates = [100, 200, 300, 400, 500, 600, 700, 800]
const half: Rates = [100, 150, 200, 250, 300, 350, 400, 450]
const peaked: Rates = [100, 180, 150, 120, 90, 60, 30, 10]

const no_trials = Settings { trial_interval: none }

// Runs some windows, in which each program reaches a safe point on every worker. A program's pid is
// its position.
fn Allocator.run(edit self, programs: [Rates], windows: Size) {
  for _ in 0..windows {
    for pid in 0..programs.size {
      for _ in 0..8 { _ = @safe_point(pid, @now) }
    }

    now = @now + @settings.window
    for pid, rates in programs { @report(pid, rates[@workers(pid) - 1], now) }
    @tick(now)
  }
}

fn Allocator.workers(self, pid: Pid) -> Size { @status(pid)?.workers else 0 }

fn Allocator.all_cores(self) -> List<Int> { @ledger.accounts.map(account => account.cores) }

fn settled(programs: [Rates], settings: Settings = Settings {}) -> Allocator {
  var allocator = Allocator.new(8, settings)
  for pid in 0..programs.size { allocator.admit(pid, 8, 0s) }
  allocator.run(programs, 20)
  _ = allocator.take_moves()
  allocator
}

test "a program alone grows until more cores stop helping" {
  expect settled([linear]).all_cores() == [8]
  allocator = settled([peaked])
  expect allocator.all_cores() == [2] and allocator.free_cores() == 6
  expect allocator.speedups(0) == [
    Speedup { cores: 1, speedup: 1000 },
    Speedup { cores: 2, speedup: 1800 },
    Speedup { cores: 4, speedup: 1200 },
  ]
}

test "cores end up where they gain most, and an exit frees them for the next best" {
  var allocator = settled([linear, half, peaked])
  expect allocator.all_cores() == [6, 1, 1]
  allocator.exit(0, 1s)
  expect allocator.status(0) is none and allocator.status(2)?.cores == 2
}

test "a sleeper gives up its cores, and gets them back without being measured again" {
  var allocator = settled([linear])
  allocator.sleep(0, 1s)
  expect allocator.free_cores() == 8 and allocator.safe_point(0, 1s) == 0
  allocator.wake(0, 2s)
  expect allocator.safe_point(0, 2s) == 8
}

test "waking a program that's awake changes nothing, and nor does a second sleep" {
  var allocator = settled([linear, half])
  allocator.wake(1, 1s)
  expect allocator.take_moves() == []
  allocator.sleep(1, 1s)
  _ = allocator.take_moves()
  allocator.sleep(1, 1s)
  expect allocator.take_moves() == [] and allocator.all_cores() == [8, 0]
}

test "a higher limit is acted on at once" {
  var allocator = settled([linear])
  allocator.set_limit(0, 3, 1s)
  expect allocator.workers(0) == 3 and allocator.free_cores() == 5
  allocator.set_limit(0, 6, 1s)
  expect allocator.safe_point(0, 1s) == 6
}

// Program 0 has seven busy workers, and at 1010 ms is asked to release one of them for program 1.
fn with_request() -> Allocator {
  var allocator = settled([half], no_trials)
  allocator.admit(1, 8, 1s)
  allocator.report(1, 0, 1s)
  _ = allocator.safe_point(1, 1s)
  allocator.report(1, 100, 1010ms)
  allocator.tick(1010ms)
  _ = allocator.take_moves()
  allocator
}

test "a program shrinks at its safe point, and the receiver grows at its own" {
  var allocator = with_request()
  expect allocator.status(0)?.request == Request { workers: 1, deadline: 1060ms }
  expect allocator.safe_point(0, 1015ms) == 6 and allocator.safe_point(0, 1016ms) == 6
  reason = Reason.trade(Trade { gain: 1000, loss: 500 })
  expect allocator.take_moves() == [Move { at: 1015ms, donor: 0, receiver: 1, cores: 1, reason }]
  expect allocator.all_cores() == [6, 2] and allocator.workers(1) == 1
  expect allocator.safe_point(1, 1020ms) == 2
}

test "a program that reaches no safe point loses its worker when the grace period ends" {
  var allocator = with_request()
  allocator.tick(1059ms)
  expect allocator.workers(0) == 7 and allocator.next_tick == 1060ms
  allocator.tick(1060ms)
  expect allocator.workers(0) == 6 and allocator.take_moves().map(it => it.interrupts) == [true]
}

test "a worker stays if the move has stopped being worth it by the safe point" {
  var allocator = with_request()
  allocator.report(0, 1, 1010ms)
  allocator.report(0, 2000, 1020ms)
  expect allocator.safe_point(0, 1020ms) == 7 and allocator.take_moves() == []
  expect allocator.status(0)?.request is none
}

test "a bad call fails, and changes nothing" {
  var allocator = settled([linear])
  before = copy allocator
  expect allocator.admit(0, 8, 5s) fails :already_admitted(0)
  expect allocator.safe_point(7, 5s) fails :unknown_program(7)
  expect allocator.exit(0, 1ms) fails :clock_went_back
  expect allocator.admit(1, 8, 1ms) fails :clock_went_back
  expect allocator.now == before.now and allocator.slots == before.slots
  expect allocator.status(0) == before.status(0)
}

test "a trial finds that a program has begun to scale, which its own cores never show" {
  var allocator = settled([half, peaked])
  expect allocator.all_cores() == [6, 2]
  improved: Rates = [100, 180, 260, 340, 420, 500, 580, 660]
  var untried = settled([half, peaked], no_trials)
  untried.run([half, improved], 1000)
  expect untried.all_cores() == [6, 2]
  allocator.run([half, improved], 1000)
  expect allocator.all_cores() == [1, 7]
}

test "a trial is marked while it lasts, and the cores come back by the margin" {
  var allocator = settled([linear, half])
  allocator.run([linear, half], 30)
  expect allocator.status(0)?.trial == 8 and allocator.take_moves() == []

  // The other program's last core is out of reach, so that trial times out, and the next begins.
  allocator.run([linear, half], 15)
  expect allocator.status(0)?.trial is none and allocator.status(1)?.trial == 2
  allocator.run([linear, half], 5)
  expect allocator.status(1)?.trial is none
  expect allocator.take_moves().map(move => (move.receiver, move.reason))
    == [(1, :trial(Trial { pid: 1, cores: 2 })), (0, :trade(Trade { gain: 1000, loss: 500 }))]
}

test "a trial ends if its program sleeps or exits" {
  var allocator = settled([linear, half])
  allocator.run([linear, half], 30)
  if each(true, false) { allocator.sleep(0, 501ms) } else { allocator.exit(0, 501ms) }
  allocator.tick(510ms)
  expect allocator.status(0)?.trial is none and allocator.status(1)?.trial is not none
}

type FewCores = Int where 1 <= it <= 24

test "an equal split is even, and what one program can't use goes to the others" (
  total: FewCores,
  limits: List<FewCores>,
) {
  var allocator = Allocator.new(total, Settings { policy: :equal_split })
  for pid, limit in limits {
    allocator.admit(pid, limit, 0s)
    _ = allocator.safe_point(pid, 0s)
  }

  // A request can't grow, so the second grace period is for what later arrivals needed.
  for now in [50ms, 60ms, 110ms] { allocator.tick(now) }
  cores = allocator.all_cores()
  expect cores.sum() == min(total, limits.sum())
  for pid, limit in limits {
    expect cores[pid] == limit or (cores[pid] < limit and cores.all(it => it <= cores[pid] + 1))
  }
}

test "a program that stops scaling loses its cores within a few windows" {
  var allocator = settled([linear, half], no_trials)
  allocator.run([peaked, half], 12)
  expect allocator.all_cores()[1] >= 6
}

test "a lone program that does no work keeps its cores, for a moment or for long" {
  var allocator = settled([linear])
  allocator.run([[0; 8]], each(3, 30))
  expect allocator.take_moves() == []
  allocator.run([linear], 40)
  expect allocator.all_cores() == [8]
}

// Runs some windows in which only these programs reach safe points. The rest are in long jobs.
fn Allocator.run_only(edit self, pids: [Pid], programs: [Rates], windows: Size) {
  for _ in 0..windows {
    for pid in pids { _ = @safe_point(pid, @now) }
    now = @now + @settings.window
    for pid, rates in programs { @report(pid, rates[@workers(pid) - 1], now) }
    @tick(now)
  }
}

test "a trial waits for the lender's safe point, and then for the borrower's" {
  var allocator = settled([half, peaked])
  improved: Rates = [100, 180, 260, 340, 420, 500, 580, 660]
  allocator.run_only([], [half, improved], 200)
  expect allocator.take_moves() == [] and allocator.status(0)?.request is none
  allocator.run([half, improved], 5000)
  expect allocator.all_cores() == [1, 7]
  expect not allocator.take_moves().any(move => move.interrupts)
}

test "trials that wait on long jobs don't keep a newcomer from the cores that it gains from" {
  var allocator = settled([half, peaked])
  allocator.run_only([], [half, peaked], each(0..70))
  arrived = allocator.now
  allocator.admit(2, 8, arrived)
  while allocator.all_cores() != [1, 1, 6] {
    allocator.run_only([2], [half, peaked, linear], 1)
    expect allocator.now - arrived <= 500ms
  }
}

test "a worker that a trial added is only asked for once its program has had time to stop it" {
  var allocator = settled([peaked])
  allocator.run([peaked], 31)
  expect allocator.workers(0) == 3 and allocator.status(0)?.trial is none
  expect allocator.status(0)?.request is none
  if each(true, false) {
    expect allocator.safe_point(0, allocator.now) == 2
  } else {
    // It started the worker at 500 ms, and has had a safe point every 10 ms.
    allocator.run_only([], [peaked], 1)
    expect allocator.status(0)?.request == Request { workers: 1, deadline: 520ms + 50ms }
  }
}

test "a baseline is measured again soon after a change, and in the end without one" {
  var allocator = settled([linear])
  (rates, windows) = each(
    ([300, 600, 900, 1200, 1500, 1800, 2100, 2400], 300),
    ([200, 286, 371, 457, 543, 629, 714, 800], 30_000),
  )
  allocator.run([rates], windows)
  speedups = allocator.speedups(0) else []
  expect speedups.last() == Speedup { cores: 8, speedup: 1000 * rates[7] / rates[0] }
}

test "a program that gains from cores in pairs keeps its table through trials of an odd count" {
  in_pairs: Rates = [100, 200, 200, 400, 400, 600, 600, 800]
  var allocator = Allocator.new(4)
  allocator.admit(0, 4, 0s)
  allocator.run([in_pairs], 1000)
  expect allocator.speedups(0)?.map(it => it.speedup) == [1000, 2000, 2000, 4000]
}

// Program 0 wakes and takes the free cores. Then program 1 wakes, and would gain more from them.
test "a program that wakes during another's trial is asked for its cores like any other" {
  var allocator = settled([half, linear, peaked])
  allocator.set_limit(1, 4, allocator.now)

  // Program 0's jobs take 20 s.
  allocator.run_only([1, 2], [half, linear, peaked], 2000)
  for pid in 0..2 { allocator.sleep(pid, allocator.now) }
  is_during_trial = each(false, true)
  while (allocator.status(2)?.trial is not none) != is_during_trial {
    allocator.report(2, peaked[allocator.workers(2) - 1], allocator.next_tick)
    allocator.tick(allocator.next_tick)
  }

  for pid in 0..2 {
    allocator.wake(pid, allocator.now)
    _ = allocator.safe_point(pid, allocator.now)
  }

  allocator.run_only([1, 2], [half, linear, peaked], 20)
  expect allocator.all_cores()[1] == 4
}

test "there's no profile of an unknown program, or of one that hasn't been measured" {
  var allocator = Allocator.new(8)
  allocator.admit(0, 8, 0s)
  expect allocator.profile(0) is none and allocator.profile(1) is none
  allocator.run([linear], 1)
  expect allocator.profile(0) is not none
  allocator.exit(0, 1s)
  expect allocator.profile(0) is none
}

test "a profile wins free and idle cores as it's admitted, up to its limit, and asks for busy ones" {
  (linear_profile, half_profile) = (settled([linear]).profile(0), settled([half]).profile(0))
  var allocator = Allocator.new(8)
  allocator.admit(0, 3, 0s, half_profile)
  expect allocator.safe_point(0, 0s) == 3 and allocator.profile(0) == half_profile
  allocator.admit(1, 8, 0s, half_profile)
  allocator.admit(2, 8, 0s, linear_profile)
  expect allocator.all_cores() == [3, 1, 4] and allocator.safe_point(2, 0s) == 4
  expect allocator.status(0)?.request == Request { workers: 2, deadline: 50ms }
}

test "a profile doesn't beat the margin with an equal gain, or jump the queue for a first core" {
  profile = settled([linear]).profile(0)
  var allocator = settled([linear])
  allocator.admit(1, 8, 1s, profile)
  expect allocator.all_cores() == [7, 1] and allocator.status(0)?.request is none
  var small = Allocator.new(1)
  for pid in 0..3 {
    small.admit(pid, 8, 0s, if pid == 2 { profile } else { none })
  }

  small.exit(0, 0s)
  expect small.status(1)?.cores == 1 and small.status(2)?.cores == 0
}

test "a stall isn't remembered, while it lasts or after it" {
  var allocator = settled([linear])
  before = allocator.profile(0)
  allocator.run([[0; 8]], each(3, 100))
  expect allocator.profile(0) == before
  allocator.run([linear], 2)
  expect allocator.profile(0) == before
}

test "a program with a profile keeps its cores if it takes a few windows to get going" {
  var allocator = Allocator.new(8)
  allocator.admit(0, 8, 0s, settled([linear]).profile(0))
  allocator.run([[0; 8]], 20)
  allocator.run([linear], 5)
  expect allocator.all_cores() == [8] and allocator.take_moves().size == 8
}

test "a profile from a slower machine has its baseline put right, and keeps what this run measured" {
  var allocator = Allocator.new(8)
  allocator.admit(0, 8, 0s, settled([linear]).profile(0))
  faster: Rates = [300, 600, 900, 1200, 1500, 1800, 2100, 2400]
  allocator.run([faster], 5)
  allocator.set_limit(0, 1, allocator.now)
  allocator.run([faster], 2)
  expect allocator.profile(0)?.speedups()
    == [Speedup { cores: 1, speedup: 1000 }, Speedup { cores: 8, speedup: 8000 }]
}

// Its speedups put its baseline in doubt. In 10 s it earns 500 ms, and this loan would cost 350 ms.
test "a program with a floor doesn't save for a trial of one core" {
  floor = each(1, 2)
  var allocator = Allocator.new(8, no_trials)
  allocator.admit(0, 8, 0s, floor: floor)
  allocator.run([[10, 200, 300, 400, 500, 600, 700, 800]], 1000)
  expect allocator.subjects[0].can_lend(4, 700ms, allocator.now) == (floor == 2)
}

// Program 1 lets three cores go for a moment, and program 0 keeps three whatever happens.
test "a trial ends if it and another's floor would keep a program from the cores that it had" {
  var allocator = Allocator.new(8)
  for pid, floor in [3, 1, 1] { allocator.admit(pid, [3, 4, 8][pid], 0s, floor: floor) }
  programs = [linear, linear, [100; 8]]
  allocator.run(programs, 20)
  expect allocator.all_cores() == [3, 4, 1]
  allocator.set_limit(1, 1, allocator.now)
  allocator.subjects[2].schedule.unfinished = 2
  allocator.tick(allocator.now)
  expect allocator.status(2)?.trial == 2 and allocator.safe_point(2, allocator.now) == 2
  allocator.set_limit(1, 4, allocator.now)
  expect allocator.trial is none
}

test "reports add up across calls that only look, and may be too large to add up at all" {
  var summed = settled([linear]), divided = settled([linear])
  summed.report(0, 700, 210ms)
  for _ in 0..7 {
    divided.report(0, 100, 210ms)
    _ = (divided.take_moves(), divided.status(0), divided.speedups(0), divided.profile(0))
  }

  expect divided.speedups(0) == summed.speedups(0)
  expect summed.speedups(0) != settled([linear]).speedups(0)
  for _ in 0..200 { divided.report(0, 1 << 56, 220ms) }
}
