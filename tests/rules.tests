// Drives the allocator as a host would, with generated calls, and checks the rules in NOTES.md
// after each. The host keeps its own books, from nothing but its calls and the moves that it's
// given.
import corescale { Allocator, Move, Policy, Problem, Profile, Request, Settings, Speedup, Status }
import random

const pids = 5

// The last two programs never report so little that their unit could be taken for a coarse one.
const units_per_step: [Int; pids] = [1, 1, 1, 8, 8]

type Who = Int where 0 <= it < pids
type Count = Int where 1 <= it <= 12

// Any of these can be made at any time, so some are about a program that isn't there, or already
// is.
type Call =
  | admit(Who)
  | exit(Who)
  | sleep(Who)
  | wake(Who)
  | limit(Who, Count)
  | report(Who, u8)
  | safe_point(Who)
  | tick

// A backdated call has a time that's just before that of the last call that was accepted.
type Step = call(Call) | backdated(Call) | pass(Count)

data Books {
  is_admitted: Bool = false,
  is_runnable: Bool = false,
  limit: Int = 12,
  // As much of its floor as holds.
  floor: Int = 1,
  cores: Int = 0,
  workers: Int = 0,
  request: Request? = none,
  // How many times a program had become runnable before this one did.
  turn: Int = 0,
  last_safe_point: Duration? = none,
  longest_wait: Duration = 0s,
  // A trial's move has given it a core since its last safe point.
  has_trial_core: Bool = false,
  // When it last started workers on such cores, unless it has slept or the machine has settled.
  grew_in_trial: Duration? = none,
  // How many times running it has reported work with no job ended. After two, it counts jobs that
  // are partly done.
  has_ended_job: Bool = true,
  partial_reports: Int = 2,
  // Whether it has ever reported so little that its unit may be too coarse for a window.
  may_be_coarse: Bool = false,
  // Whether that was ever for jobs that were partly done.
  has_partial_units: Bool = false,
}

// The jobs that have ended since some report of work, the work, and how long the workers have run.
data Batch { workers: Int, jobs: Int = 0, work: Int = 0, worker_time: Duration = 0s }

// How long a program's batches can take. The host can't tell which reports the allocator starts one
// at, so it starts one at each, and keeps the worst.
data Pace {
  open: List<Batch> = [],
  silence: Duration = 0s,
  // The longest of its batches and silences, and the longest that a batch's jobs took on average.
  longest: Duration = 0s,
  job_time: Duration = 0s,
}

fn jobs_in_batch(workers: Int) -> Int { max(16, 2 * workers) }

fn Pace.run(edit self, workers: Int, time: Duration) {
  if workers > 0 { @silence += time }
  for edit batch in @open { batch.worker_time += time * workers }
}

fn Pace.end_jobs(edit self, count: Int) {
  for edit batch in @open { batch.jobs += count }
}

// A batch of exactly eight windows may be taken for a little less, so it's also left open. One that
// may be counted by its units, at two to a job, stays open until it has enough either way.
fn Pace.report_work(edit self, work: Int, workers: Int, window: Duration, is_partial: Bool) {
  @longest = max(@longest, replace(edit @silence, 0s))
  for earlier in replace(edit @open, []) {
    batch = Batch { ..earlier, work: earlier.work + work }
    least = window * 8 * batch.workers
    var halves: List<Int> = [batch.jobs * 2], is_open = batch.worker_time <= least
    if is_partial or batch.jobs > batch.work * 3 { halves.push(batch.work) }
    for count in halves {
      if count < jobs_in_batch(batch.workers) * 2 {
        is_open = true
      } else if batch.worker_time >= least {
        @longest = max(@longest, batch.worker_time / batch.workers + 1us)
        @job_time = max(@job_time, batch.worker_time * 2 / count + 1us)
      }
    }

    if is_open { @open.push(batch) }
  }

  if workers > 0 { @open.push(Batch { workers }) }
}

fn Pace.batch_time(self, workers: Int) -> Duration {
  max(@longest, @job_time * jobs_in_batch(workers) / workers)
}

// The trial that's open, and the latest that the host can tell it may have begun.
data Watched {
  pid: Int,
  cores: Int,
  is_of_more: Bool,
  since: Duration,
  // How much longer it may take, if its program may be measured in batches.
  for_batches: Duration,
  // How much longer it may take, if it's of one core or looks past a plateau.
  patience: Duration,
}

type Host {
  total: Int,
  settings: Settings,
  allocator: Allocator,
  free: Int,
  books: [Books; pids] = [Books {}; pids],
  paces: List<Pace> = List.filled(pids, Pace {}),
  now: Duration = 0s,
  last_call: Duration = 0s,
  // A program and the sum of its reports, while it could still add to that.
  reported: (Int, Int)? = none,
  turns: Int = 0,
  trial: Watched? = none,
  seen: Set<Text> = Set(),
  // If it uses profiles, each newcomer is given that of the last program to exit with one.
  uses_profiles: Bool = false,
  profile: Profile? = none,
  // The floor that each pid is admitted with.
  floors: [Count; pids] = [1; pids],
  // If it divides its reports, this draws the parts.
  divider: random.Rng? = none,
}

// With no trials, or rare ones, a worker that stops for no reason has no trial to hide behind.
table Mode        | policy: Policy | trial_interval: Duration? {
  frequent_trials | :measured      | 20ms
  rare_trials     | :measured      | 120ms
  no_trials       | :measured      | none
  equal_split     | :equal_split   | 20ms
}

fn Host.new(total: Count, mode: Mode, margin: Size, grace: Duration) -> Host {
  settings = Settings {
    policy: mode.policy,
    margin,
    grace,
    window: 2ms,
    trial_interval: mode.trial_interval,
    trial_timeout: 10ms,
  }

  Host { total, settings, allocator: Allocator.new(total, settings), free: total }
}

fn Host.step(edit self, step: Step) {
  match step {
    :call(call) => @call(call, @now)
    :backdated(call) => @call(call, @last_call - 1us)
    :pass(ms) => {
      @count_report()
      @now += ms * 1ms
      for pid, edit pace in @paces { pace.run(@books[pid].workers, ms * 1ms) }
    }
  }
}

fn Host.call(edit self, call: Call, at: Duration) {
  if @problem_with(call, at) is some(problem) {
    @seen.add("{problem}")
    before = @view()
    expect @send(call, at) fails problem
    expect @view() == before and @allocator.take_moves() == []
    return
  }

  if not (call is :report(pid, _) and @reported?.0 == pid) { @count_report() }
  @send(call, at)
  @last_call = at
  @review_floors()
  moves = @allocator.take_moves()
  if call is :safe_point(pid) { @check_safe_point(pid, moves) }
  for move in moves {
    @check_move(move)
    @apply(move)
  }

  @check_state()
  if call is :admit(pid) { @check_admission(pid) }
  @watch_trial(call is :tick)
  if call is :tick { @check_tick(moves) }
}

// All that a host can look at.
data View { free: Size, next_tick: Duration, programs: List<(Status?, List<Speedup>?, Profile?)> }

fn Host.view(self) -> View {
  programs = List.filled_by(
    pids,
    pid => (@allocator.status(pid), @allocator.speedups(pid), @allocator.profile(pid)),
  )
  View { free: @allocator.free_cores(), next_tick: @allocator.next_tick, programs }
}

fn Host.problem_with(self, call: Call, at: Duration) -> Problem? {
  match call {
    :admit(pid) if @books[pid].is_admitted => :already_admitted(pid)
    :exit(pid) | :sleep(pid) | :wake(pid) | :limit(pid, _) | :report(pid, _) | :safe_point(pid)
      if not @books[pid].is_admitted => :unknown_program(pid)
    else => if at < @last_call { :clock_went_back } else { none }
  }
}

fn Host.send(edit self, call: Call, at: Duration) {
  match call {
    :admit(pid) => {
      @allocator.admit(pid, 12, at, @profile, @floors[pid])
      @books[pid] = Books { is_admitted: true }
      if @settings.policy is :measured { @books[pid].floor = @floors[pid] }
      @paces[pid] = Pace {}
      @make_runnable(pid)
    }
    :exit(pid) => {
      profile = @allocator.profile(pid)
      @allocator.exit(pid, at)
      if @uses_profiles and profile is some(it) {
        @profile = Profile.parse(it.line()) catch problem { panic("{problem}") }
      }

      @books[pid] = Books { cores: @books[pid].cores }
    }
    :sleep(pid) => {
      @allocator.sleep(pid, at)
      @end_jobs(pid, @books[pid].workers)
      @books[pid].is_runnable = false
      @books[pid].workers = 0
      @books[pid].has_trial_core = false
      @books[pid].grew_in_trial = none
      @books[pid].end_wait(at)
    }
    :wake(pid) => {
      @allocator.wake(pid, at)
      @make_runnable(pid)
    }
    :limit(pid, limit) => {
      @allocator.set_limit(pid, limit, at)
      @end_jobs(pid, max(@books[pid].workers - limit, 0))
      @books[pid].limit = limit
      @books[pid].workers = min(@books[pid].workers, limit)
    }
    :report(pid, work) => {
      units = work * units_per_step[pid]
      for part in @parts_of(units) { @allocator.report(pid, part, at) }
      @reported = (pid, (@reported?.1 else 0) + units)
    }
    :safe_point(pid) => {
      workers = @allocator.safe_point(pid, at)
      @end_jobs(pid, min(@books[pid].workers, 1))
      edit books = @books[pid]
      expect workers >= books.workers - 1
      has_trial_core = replace(edit books.has_trial_core, false) and books.has_idle_core()
      if @trial is not none and has_trial_core { books.grew_in_trial = at }
      books.workers = workers
      books.end_wait(at)
      if workers > 0 { books.last_safe_point = at }
    }
    :tick => @allocator.tick(at)
  }
}

// Whether a floor falls when it should is left to tests/useless_floors.tests.
fn Host.review_floors(edit self) {
  for pid, edit books in @books {
    floor = corescale.useful_floor(@allocator, pid) else continue
    expect floor <= if @settings.policy is :measured { @floors[pid] } else { 1 }
    if floor < books.floor { @seen.add("useless floor") }
    books.floor = floor
  }
}

fn Host.count_report(edit self) {
  (pid, work) = @reported.take() else return
  if work == 0 { return }
  edit books = @books[pid]
  had_ended_job = replace(edit books.has_ended_job, false)
  books.partial_reports = if had_ended_job { 0 } else { books.partial_reports + 1 }
  if work < 8 { books.may_be_coarse = true }
  if books.partial_reports >= 2 and work < 8 { books.has_partial_units = true }
  @paces[pid].report_work(work, books.workers, @settings.window, books.has_partial_units)
}

fn Host.parts_of(edit self, work: Size) -> List<Size> {
  var parts = List<Size>(), rest = work
  while edit @divider is some(rng) and rng.below(3) > 0 {
    part = rng.below(rest + 1)
    parts.push(part)
    rest -= part
  }

  parts + [rest]
}

fn Host.end_jobs(edit self, pid: Int, count: Int) {
  if count > 0 { @books[pid].has_ended_job = true }
  @paces[pid].end_jobs(count)
}

fn Host.make_runnable(edit self, pid: Int) {
  if @books[pid].is_runnable { return }
  @books[pid].is_runnable = true
  @books[pid].turn = @turns
  @turns += 1
}

fn Books.wait(self, now: Duration) -> Duration {
  max(@longest_wait, now - (@last_safe_point else now))
}

fn Books.end_wait(edit self, now: Duration) {
  (@longest_wait, @last_safe_point) = (@wait(now), none)
}

fn Books.is_waiting(self) -> Bool { @is_runnable and @cores == 0 }

fn Books.has_idle_core(self) -> Bool { @workers < @cores }

fn Books.is_above_floor(self) -> Bool { @cores > @floor }

// A newcomer's table is its profile's, and it has had the free cores that that says it gains from.
fn Host.check_admission(edit self, pid: Int) {
  expect @allocator.profile(pid) == @profile
  if @settings.policy is :equal_split { return }
  expect @allocator.speedups(pid) == (@profile?.speedups() else [])
  if @free > 0 { @check_nobody_gains_more(0) }
  if @books[pid].cores > 1 { @seen.add("start on several cores") }
}

// A safe point gives up one core at most, and only for a request or because of a trial. A request
// that it doesn't answer is withdrawn.
fn Host.check_safe_point(edit self, pid: Int, moves: [Move]) {
  books = @books[pid]
  expect books.workers == books.cores - moves.size
  if moves.is_empty() {
    expect @allocator.status(pid)?.request is none
    return
  }

  expect moves is [move] and move.donor == pid and not move.interrupts
  if books.request is not none {
    @seen.add("stop for a request")
  } else if @trial is some(trial) and trial.is_of_more and trial.pid != pid {
    @seen.add("stop to lend")
  } else if @trial is some(trial) and trial.pid == pid and trial.cores < books.cores {
    @seen.add("stop to try fewer")
  } else {
    @seen.add("stop after a trial")
    expect books.grew_in_trial is not none
  }
}

// There's one trial at a time. Only a tick starts one, and the first tick after its time ends it.
// A program that may be measured in batches also has the time for three batches.
fn Host.watch_trial(edit self, is_tick: Bool) {
  var open = List<Watched>()
  for pid, books in @books {
    if @allocator.status(pid)?.trial is some(cores) {
      expect books.is_runnable and @settings.trial_interval is not none
      expect cores >= min(books.cores, books.floor)
      earlier = if @trial?.pid == pid { @trial } else { none }
      longest_wait = @books.map(it => it.wait(@now)).max() else 0s
      own_wait = if cores == 1 { books.wait(@now) } else { 0s }
      patience = (if cores >= books.workers + 2 { longest_wait } else { own_wait }) * 2
      may_have_batches = books.partial_reports < 2 or books.may_be_coarse
      for_batches = if may_have_batches { @paces[pid].batch_time(cores) * 3 } else { 0s }
      open.push(Watched {
        pid,
        cores,
        is_of_more: cores > books.workers,
        since: @now,
        for_batches: max(for_batches, earlier?.for_batches else 0s),
        patience: max(patience, earlier?.patience else 0s),
      })
    }
  }

  expect open.size <= 1
  was = replace(edit @trial, open.first())
  trial = open.first() else return

  // A trial that's still waiting to start its workers can be repeated, which looks the same.
  if is_tick and trial.is_of_more { return }
  if was is some(known) and known.pid == trial.pid and known.cores == trial.cores {
    @trial = known
    usual = @settings.window * 5 + @settings.trial_timeout
    expect not is_tick or @now < known.since + usual + known.patience + known.for_batches
    if is_tick and @now >= known.since + usual + known.patience { @seen.add("time for batches") }
  } else {
    expect is_tick
  }
}

// A tick leaves no request overdue, and no core free that a program off trial would gain from.
fn Host.check_tick(edit self, moves: [Move]) {
  expect @now < @allocator.next_tick <= @now + @settings.window
  expect not @books.any(books => books.request is some(request) and request.deadline <= @now)
  if @free > 0 { @check_nobody_gains_more(0) }
  if moves.is_empty() { @check_cores_are_asked_for() }

  // The margin wants nothing moved, so whatever trials added is there to stay.
  is_settled = @trial is none and moves.is_empty() and @books.all(books => {
    is_excused = books.grew_in_trial is some(at) and @now < at + books.longest_wait * 2
    books.request is none and not is_excused
  })

  if is_settled {
    for edit books in @books { books.grew_in_trial = none }
  }
}

// If the margin calls for a move, a program that loses no more by it has been asked for a worker.
// The only excuses are a worker that a trial gave it, and a stall while the free cores are enough.
fn Host.check_cores_are_asked_for(self) {
  for receiver in 0..pids {
    for donor in 0..pids {
      if receiver == donor or not @can_grow(receiver) { continue }
      if not @books[donor].is_above_floor() { continue }
      if @has_stalled(donor) and not @is_short_of_cores() { continue }
      most = @gain(donor, -1) + 2.0 * @rounding()
      if @trial?.pid == donor or max(@gain(receiver, 0), 0.0) - most <= F64(@margin()) { continue }
      expect List.filled_by(pids, pid => pid).any(pid => {
        (@books[pid].request is not none or @books[pid].grew_in_trial is not none)
          and @gain(pid, -1) <= most
      })
    }
  }
}

fn Host.has_stalled(self, pid: Int) -> Bool {
  @paces[pid].silence >= @settings.window * 25
    and (@allocator.speedups(pid) else []).last() == Speedup { cores: 2, speedup: 0 }
}

// Whether the programs that haven't stalled have room for more cores than are free.
fn Host.is_short_of_cores(self) -> Bool {
  var room = 0
  for pid, books in @books {
    if books.is_runnable and not @has_stalled(pid) { room += books.limit - books.cores }
  }

  room > @free
}

fn Host.can_grow(self, pid: Int) -> Bool {
  books = @books[pid]
  books.is_runnable and books.cores < books.limit and @allocator.status(pid)?.trial is none
}

fn Host.margin(self) -> Size {
  if @settings.policy is :measured { @settings.margin } else { 0 }
}

fn Host.check_move(edit self, move: Move) {
  expect move.at == @now
  match move.reason {
    :first_core => {
      @seen.add("first core")
      longest = @books.filter(books => books.is_waiting()).min_by(books => books.turn)
      expect move.cores == 1 and move.receiver is some(pid) and @books[pid] == longest
      if move.donor is some(pid) and @books[pid].is_runnable { @check_first_core_donor(pid) }
    }
    :released => {
      expect move.receiver is none
        and move.donor is some(pid)
        and @books[pid].cores - move.cores
          == if @books[pid].is_runnable { @books[pid].limit } else { 0 }
    }
    :spare(gain) => {
      @seen.add("spare")
      expect move.donor is none and gain > 0 and @is_gain(move.receiver, 0, gain)
      @check_nobody_gains_more(gain)
    }
    :trade(trade) => {
      @seen.add("trade")
      expect move.cores == 1 and trade.gain - trade.loss > @margin()
      expect @is_gain(move.receiver, 0, trade.gain) and @is_gain(move.donor, -1, trade.loss)
      @check_nobody_gains_more(trade.gain)
      if move.receiver is none and move.donor is some(pid) and @has_stalled(pid) {
        expect @is_short_of_cores()
      }
    }
    :trial(trial) => {
      @seen.add("trial")
      expect @settings.policy is :measured
      cores = @books[trial.pid].cores
      expect @allocator.status(trial.pid)?.trial == trial.cores
      expect (if cores < trial.cores { move.receiver } else { move.donor }) == trial.pid
      expect cores != trial.cores
      if move.receiver is some(pid) { @books[pid].has_trial_core = true }
    }
  }

  pid = move.donor else {
    expect not move.interrupts
    return
  }

  if @books[pid].is_runnable and not @books[pid].is_above_floor() { @check_below_floor(pid, move) }
  expect move.interrupts == not @books[pid].has_idle_core()
  if move.interrupts and move.reason is not :first_core {
    @seen.add("interruption")
    expect move.reason is :trade(_)

    // With no grace period, one tick both asks for a worker and takes it.
    if @settings.grace == 0s { return }
    request = @books[pid].request else panic("it wasn't asked")
    expect request.workers > 0 and @now >= request.deadline
    @books[pid].request = Request { ..request, workers: request.workers - 1 }
  }
}

// A core that a floor keeps only goes for a lower limit, a first core that nobody else can spare,
// or the gain of another program while this one has stalled.
fn Host.check_below_floor(edit self, donor: Int, move: Move) {
  match move.reason {
    :released => {}
    :first_core => {
      @seen.add("first core from a floor")
      expect not @books.any(books => books.is_above_floor())
    }
    :trade(trade) => {
      @seen.add("stalled floor")
      expect trade.gain > 0 and @paces[donor].silence >= @settings.window * 25
    }
    :spare(_) | :trial(_) => panic("a floor's core moved for {move.reason}")
  }
}

// It's only taken if none is free. One that's above a floor comes first, then an idle one, and then
// the one whose loss is least.
fn Host.check_first_core_donor(edit self, donor: Int) {
  @seen.add("first core from a program")
  expect @free == 0 and @books[donor].cores >= 2
  for pid, books in @books {
    if books.cores < 2 { continue }
    if books.is_above_floor() != @books[donor].is_above_floor() {
      expect @books[donor].is_above_floor()
    } else if books.has_idle_core() == @books[donor].has_idle_core() {
      expect @gain(donor, -1) <= @gain(pid, -1) + 2.0 * @rounding()
    } else {
      expect @books[donor].has_idle_core()
    }
  }
}

// The gain of the core after `cores`, worked out the plain way from the table that a host can see.
fn plain_gain(table: [Speedup], cores: Int) -> F64 {
  last = table.last() else return 0.0
  if table.size == 1 {
    return if cores == 1 { 1000.0 } else { 0.0 }
  }

  within = min(cores, last.cores - 1)
  var least = F64.infinity()
  for from in table.filter(point => point.cores <= within) {
    var steepest = -F64.infinity()
    for to in table.filter(point => point.cores > within) {
      steepest = max(steepest, F64(to.speedup - from.speedup) / F64(to.cores - from.cores))
    }

    least = min(least, steepest)
  }

  if cores < 2 * last.cores { least } else { min(least, 0.0) }
}

// A table's speedups are each rounded by up to a half, and so is a move's gain. An equal split's
// gains are exact.
fn Host.rounding(self) -> F64 {
  if @settings.policy is :measured { 1.501 } else { 0.0 }
}

fn Host.gain(self, pid: Int, offset: Int) -> F64 {
  cores = @books[pid].cores + offset
  match @settings.policy {
    :measured => plain_gain(@allocator.speedups(pid) else [], cores)
    :equal_split => F64(@total - cores)
  }
}

fn Host.is_gain(self, party: Int?, offset: Int, gain: Int) -> Bool {
  pid = party else return gain == 0
  (@gain(pid, offset) - F64(gain)).abs() <= @rounding()
}

fn Host.check_nobody_gains_more(self, gain: Int) {
  for pid in 0..pids {
    if @can_grow(pid) { expect @gain(pid, 0) <= F64(gain) + @rounding() }
  }
}

fn Host.apply(edit self, move: Move) {
  if move.donor is some(pid) {
    @books[pid].cores -= move.cores
    @books[pid].workers -= Int(move.interrupts)
  } else {
    @free -= move.cores
  }

  if move.receiver is some(pid) { @books[pid].cores += move.cores } else { @free += move.cores }
}

fn Host.check_state(edit self) {
  expect @free == @allocator.free_cores() and @free >= 0
  expect @free + @books.sum(books => books.cores) == @total
  runnable = @books.count(books => books.is_runnable)
  expect @books.count(books => books.cores > 0) == min(runnable, @total)
  for pid, edit books in @books {
    status = @allocator.status(pid)
    expect (status is not none) == books.is_admitted
    expect (status?.cores else 0) == books.cores and (status?.workers else 0) == books.workers
    expect books.workers <= books.cores <= if books.is_runnable { books.limit } else { 0 }
    if @settings.policy is :equal_split {
      expect status?.trial is none and (@allocator.speedups(pid) else []).is_empty()
    }

    if status is some(known) and known.request is some(request) {
      expect @allocator.next_tick <= request.deadline
      expect request.workers < books.workers

      // A request has a whole grace period, and after that can only shrink.
      expect request.deadline == @now + @settings.grace
        or (books.request is some(earlier)
          and request.deadline == earlier.deadline
          and request.workers <= earlier.workers)
    }

    expect (status?.is_runnable else false) == books.is_runnable
    books.request = status?.request
  }
}

test "the rules hold after any calls" (
  total: Count,
  mode: Mode,
  margin: u8,
  grace: u8,
  steps: List<Step>,
) {
  var host = Host.new(total, mode, margin, Int(grace) * 1ms)
  for step in steps { host.step(step) }
}

test "the rules hold after any calls, with any floors" (
  total: Count,
  mode: Mode,
  floors: [Count; pids],
  steps: List<Step>,
) {
  var host = Host { ..Host.new(total, mode, 50, 3ms), floors }
  for step in steps { host.step(step) }
}

// Generated lists are too short for programs to be measured, to grow and to be tried.
fn long_run(
  seed: u64,
  total: Count,
  mode: Mode,
  margin: Size,
  grace: Duration,
  uses_profiles: Bool = false,
) -> Host {
  var host = Host { ..Host.new(total, mode, margin, grace), uses_profiles }, rng = random.new(seed)
  if uses_profiles and mode is :equal_split {
    host.profile = long_run(seed, total, :no_trials, margin, grace, uses_profiles).profile
  }

  for _ in 0..1800 { host.step(host.draw_step(edit rng)) }
  host
}

fn Host.draw_step(self, edit rng: random.Rng) -> Step {
  pid = rng.below(pids)
  call: Call = match rng.below(93) {
    0..=1 => :admit(pid)
    2 => :exit(pid)
    3 => :sleep(pid)
    4..=5 => :wake(pid)
    6..=7 => :limit(pid, rng.between(1, 12))
    8..=47 => :report(pid, u8(rng.below(20 * @books[pid].workers + 1)))
    48..=72 => :safe_point(pid)
    else => :tick
  }

  match rng.below(100) {
    0..=2 => :backdated(call)
    3..=12 => :pass(rng.between(1, 3))
    else => :call(call)
  }
}

type GraceMs = Int where 0 <= it <= 9

test "the rules hold in long runs" (seed: u64, total: Count, margin: u8, grace: GraceMs) {
  for mode in Mode.all { _ = long_run(seed, total, mode, margin, grace * 1ms) }
}

test "the rules hold in long runs with profiles" (
  seed: u64,
  total: Count,
  margin: u8,
  grace: GraceMs,
) {
  set_time_limit(120s)
  for mode in Mode.all {
    _ = long_run(seed, total, mode, margin, grace * 1ms, uses_profiles: true)
  }
}

test "however a host divides its reports, all that it sees is the same" (
  seed: u64,
  total: Count,
  mode: Mode,
  floors: [Count; pids],
) {
  set_time_limit(120s)
  var summed = Host { ..Host.new(total, mode, 50, 3ms), floors, uses_profiles: true }
  var divided = Host { ..summed, divider: random.new(seed) }, rng = random.new(seed)
  for _ in 0..1800 {
    step = summed.draw_step(edit rng)
    summed.step(step)
    divided.step(step)
    expect divided.view() == summed.view()
  }
}

test "in long runs, only a profile starts a program on several cores" {
  uses_profiles = each(false, true)
  seen = long_run(1, 10, :frequent_trials, 50, 3ms, uses_profiles).seen
  expect seen.has("start on several cores") == uses_profiles
}

test "the rules hold in a long run that waits for the cores to look past a plateau" {
  for mode in Mode.all { _ = long_run(5010621041540615578, 6, mode, 0, 1ms) }
}

test "a long run reaches each kind of move, and each refusal" {
  seen = long_run(1, 10, :frequent_trials, 50, 3ms).seen
  for kind in ["first core", "spare", "trade", "trial", "interruption"] { expect seen.has(kind) }
  expect seen.has("there's no program 0") and seen.has("there's already a program 0")
  expect seen.has("the time is earlier than in a previous call")
}

test "a long run of the equal split reaches each kind of move but a trial's" {
  seen = long_run(1, 10, :equal_split, 50, 3ms).seen
  for kind in ["first core", "spare", "trade", "interruption"] { expect seen.has(kind) }
}

test "long runs reach each reason to stop a worker at a safe point" {
  var seen = Set<Text>()
  for seed in 0..150 {
    seen.add_all(long_run(u64(seed), 10, :rare_trials, 50, 3ms).seen)
  }

  for kind in ["for a request", "to lend", "to try fewer", "after a trial"] {
    expect seen.has("stop {kind}")
  }

  expect seen.has("first core from a program")
}

// A program counts whole jobs until one of its trials begins. Then its jobs stop ending, so that
// only the trial's time can end it. The host checks when that is.
test "a trial of a program that counts whole jobs ends in time if its batch never does" (
  total: Count,
  job: Count,
  trials_before: Who,
) {
  var host = Host.new(max(total, 2), :frequent_trials, 50, 3ms), trials = 0
  host.step(:call(:admit(0)))
  host.step(:call(:safe_point(0)))
  while trials <= trials_before or host.trial?.is_of_more != false {
    was_open = host.trial is not none
    host.step(:pass(job))
    workers = host.books[0].workers
    for _ in 0..workers { host.step(:call(:safe_point(0))) }
    host.step(:call(:report(0, u8(workers))))
    host.step(:call(:tick))
    if host.trial is not none and not was_open { trials += 1 }
  }

  while host.trial is not none {
    host.step(:pass(1))
    host.step(:call(:tick))
  }

  expect host.seen.has("time for batches")
}

// Program 0 hangs for the last third of the run.
fn run_with_floors(take host: Host, seed: u64, floors: [Count; pids]) -> Host {
  var rng = random.new(seed)
  host.floors = floors
  for number in 0..1800 {
    step = host.draw_step(edit rng)
    is_missed = step is :call(:report(0, _) | :safe_point(0) | :sleep(0) | :exit(0))
    if number < 1200 or not is_missed { host.step(step) }
  }

  host
}

test "the rules hold in long runs with floors" (
  seed: u64,
  total: Count,
  margin: u8,
  grace: GraceMs,
  floors: [Count; pids],
  uses_profiles: Bool,
) {
  set_time_limit(120s)
  for mode in Mode.all {
    host = Host { ..Host.new(total, mode, margin, grace * 1ms), uses_profiles }
    _ = run_with_floors(host, seed, floors)
  }
}

test "the rules hold in a long run whose floor comes back during a trial below it" {
  for mode in Mode.all {
    _ = run_with_floors(Host.new(11, mode, 227, 1ms), 6452481104425735563, [1, 1, 4, 1, 1])
  }
}

test "long runs with floors reach each way below one, and each kind of trial" {
  var seen = Set<Text>()
  for seed in 0..60 {
    host = Host.new(10, :frequent_trials, 50, 3ms)
    seen.add_all(run_with_floors(host, u64(seed), [6, 3, 2, 1, 1]).seen)
  }

  for kind in ["first core from a floor", "stalled floor", "useless floor"] {
    expect seen.has(kind)
  }

  expect seen.has("stop to lend") and seen.has("stop to try fewer")
}
