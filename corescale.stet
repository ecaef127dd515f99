// A kernel's core allocator. It measures how well each parallel program uses extra cores, gives
// cores to those that gain most, and asks programs to grow or shrink at their own safe points.
//
// It has no clock and no threads. Its host, a kernel or the simulation, tells it what happened and
// when, and carries out the moves that it makes.
//
// This file has the calls that a host makes. What they do is in allocator/, and the words that
// their claims use are in rules.stet.

pub module

part allocator/moves, allocator/open_trial, allocator/reports, allocator/trial_start
part rules, proofs/corescale

import random

import ./kernel/floor as floors
import ./kernel/ledger {
  Account, Estimate, Ledger, asks_with_grace, has_same_programs, has_same_workers, net_change,
  reports_interruptions,
}
import ./kernel/plan { Plan, grant_spares, pass_idle_cores }
import ./kernel/profile as profiles
import ./kernel/speedup
import ./kernel/study { Study }
import ./kernel/subject { Subject }

pub type Pid = ledger.Pid
pub type Limit = ledger.Limit
pub type Floor = floors.Floor
pub type Move = ledger.Move
pub type Reason = ledger.Reason
pub type Trade = ledger.Trade
pub type Trial = ledger.Trial
pub type Speedup = speedup.Speedup
pub type Profile = profiles.Profile
pub type BadProfile = profiles.BadProfile

pub type Cores = Int where 1 <= it <= 1 << 56

// An equal split is there to compare against. It has the same safe points and grace period, but
// measures nothing, and has no margin, no trials and no floors.
pub type Policy = measured | equal_split

pub data Settings {
  policy: Policy = :measured,
  // How far a receiver's gain must exceed a donor's loss, in thousandths of one core's speed.
  margin: Size = 50,
  // How long a program has to release a worker that it was asked for.
  grace: Duration where it >= 0s = 50ms,
  // The shortest time over which progress is measured, and the time between ticks.
  window: Duration where it > 0s = 10ms,
  // The least time between a program's trials. With none, there are no trials.
  trial_interval: Duration? = 500ms,
  // How long a trial may go on after five windows, if it hasn't produced a measurement. A trial of
  // more cores that was still waiting for a safe point is then repeated. A program that counts
  // whole jobs, or has a coarse unit, also has the time for three batches.
  trial_timeout: Duration where it >= 0s = 100ms,
}

// A call that fails changes nothing.
pub type Problem = unknown_program(Pid) | already_admitted(Pid) | clock_went_back

Problem is Shown {
  fn text(self) -> Text {
    match self {
      :unknown_program(pid) => "there's no program {pid}"
      :already_admitted(pid) => "there's already a program {pid}"
      :clock_went_back => "the time is earlier than in a previous call"
    }
  }
}

pub data Status {
  is_runnable: Bool,
  cores: Size,
  // The cores that have a worker. The rest wait for the program's next safe point.
  workers: Size,
  request: Request?,
  // The count that's being tried, if the program is on trial.
  trial: Size?,
}

// The program is asked to release this many workers, and will lose them at the deadline.
pub data Request { workers: Size, deadline: Duration }

// Every time is a Duration since the machine started.
pub type Allocator {
  settings: Settings,
  ledger: Ledger,
  plan: Plan = Plan.new(),
  // A program's slot is its position in the ledger's accounts, and in `subjects`.
  slots: Map<Pid, Size> = Map(),
  subjects: List<Subject> = [],
  // There's one trial at a time, since two could each be waiting for the other's cores.
  trial: OpenTrial? = none,
  unread: Report? = none,
  // The seed is fixed, so the same calls always give the same moves.
  rng: random.Rng = random.new(0),
  now: Duration = 0s,
  // When the host should next call `tick`. Any call but `report` may bring it forward.
  pub readonly next_tick: Duration = 0s,
}
  claim @now >= 0s and @subjects.size == @ledger.accounts.size
  claim is_indexed(@slots, @ledger.accounts)
  claim if @unread is some(report) {
    report.slot < @subjects.size and @settings.policy is :measured
  }
  claim @ledger.grace == @settings.grace
  claim @ledger.margin == if @settings.policy is :measured { @settings.margin } else { 0 }
  claim every method {
    @settings == old @settings and @ledger.total == old @ledger.total
  }
  claim every pub method {
    if fails { identical(self, old self) }
  }

  // No move is kept from the host.
  claim every method except [take_moves] { @ledger.taken == old @ledger.taken }

  // Each call that's left out has its own claim about the workers that it may start or stop.
  claim every pub method except [admit, exit, sleep, wake, set_limit, safe_point, tick] {
    leaves_others(old self, self, none)
  }

  // A request has its grace period, and the host is told when that ends.
  claim every pub method { gives_grace(old self, self) }
  claim every pub method {
    if (old self).ticks_in_time() { @ticks_in_time() }
  }
  claim every pub method except [tick] { @next_tick <= old @next_tick }

  // The ledger holds a program to a count only while its trial is the open one.
  claim every account in @ledger.accounts {
    (account.trial is not none) == (@trial?.pid == account.pid)
  }

  // Only a trial of more workers than its program had can be waiting for a safe point.
  claim if @trial is some(trial) {
    @slots.get(trial.pid) is some(slot)
      and @subjects[slot].schedule.unfinished is none
      and (trial.waits_with is not some(workers) or workers < (@ledger.accounts[slot].trial else 0))
  }

  // Only a tick starts a trial, and nothing extends one or adds to its price.
  claim every pub method except [tick] { @trial is none or @trial == old @trial }
  claim every pub method except [sleep, safe_point, tick] { keeps_budgets(old self, self, none) }

  // With trials off, there's none, and no worker is left over from one.
  claim if @settings.trial_interval is none or @settings.policy is :equal_split {
    @trial is none and every subject in @subjects { subject.loans.borrowed == 0 }
  }

  claim if @settings.policy is :equal_split {
    every subject in @subjects { not subject.study.table.has_baseline() }
  }

// The ledger takes these on trust, so only the call that means one can make it.
claim never uses Ledger.stop_worker except [Allocator.safe_point]
claim never uses Ledger.wake except [Allocator.admit, Allocator.wake]
claim never uses Ledger.sleep except [Allocator.sleep, Allocator.exit]
claim never uses Ledger.set_limit except [Allocator.set_limit]

pub fn Allocator.new(cores: Cores, settings: Settings = Settings {}) -> Allocator {
  claim result.settings == settings
    and result.ledger.total == cores
    and result.free_cores() == cores
  claim result.ledger.taken.is_empty() and result.ticks_in_time()

  margin: Size = if settings.policy is :equal_split { 0 } else { settings.margin }
  Allocator { settings, ledger: Ledger.new(cores, margin, settings.grace) }
}

// Adds a runnable program that can use up to `limit` cores. It starts its first worker by calling
// `safe_point`, once it has a core. With the profile of an earlier run, its gains are known at
// once. It keeps as many of its cores as its `floor`, unless it's measured to gain nothing from
// them, but that doesn't get it any.
pub fn Allocator.admit(
  edit self,
  pid: Pid,
  limit: Limit,
  now: Duration,
  profile: Profile? = none,
  floor: Floor = 1,
) fails Problem {
  claim succeeds == (not (old @slots).has(pid) and now >= old @now) and (fails or @now == now)
  claim reports_interruptions(old @ledger, @ledger)
  claim if (old self).free_cores() > 0 { leaves_others(old self, self, pid) }
  claim if succeeds {
    @status(pid)?.is_runnable == true and @limit_of(pid) == limit
  }

  claim fails or @floor_of(pid) == if @settings.policy is :equal_split { 1 } else { floor }
  claim fails or @ledger.uses_spares()

  if @slots.has(pid) { fail :already_admitted(pid) }
  @catch_up(now)
  @end_long_trial()
  slot = @subjects.size
  @subjects.push(@new_subject(profile))
  @slots[pid] = slot
  @ledger.open(pid, limit, if @settings.policy is :measured { floor } else { 1 })
  @ledger.set_estimate(slot, @first_estimate(slot))
  prove reports_interruptions(old @ledger, @ledger) and gives_grace(old self, self)
  prove leaves_others(old self, self, pid)
  @ledger.wake(slot, now)
  prove @now == now
  prove reports_interruptions(old @ledger, @ledger)
  prove if (old self).free_cores() > 0 { leaves_others(old self, self, pid) }
  @rebalance()
}

// Removes a program, and shares out its cores.
pub fn Allocator.exit(edit self, pid: Pid, now: Duration) fails Problem {
  claim succeeds == (old self).accepts(pid, now) and (fails or @now == now)
  claim leaves_others(old self, self, pid)
  claim if succeeds { @status(pid) is none }
  claim fails or @ledger.uses_spares()

  slot = @begin(pid, now)
  @end_trial(slot)
  @ledger.sleep(slot, now)
  prove leaves_others(old self, self, pid)
  @ledger.close(slot)
  _ = @subjects.swap_remove(slot)
  _ = @slots.swap_remove(pid)
  if @ledger.accounts.get(slot) is some(moved) { @slots[moved.pid] = slot }
  prove leaves_others(old self, self, pid)
  @rebalance()
}

// Says that a program has stopped all of its workers to wait for something. It gives up its cores,
// and keeps its speedup table.
pub fn Allocator.sleep(edit self, pid: Pid, now: Duration) fails Problem {
  claim succeeds == (old self).accepts(pid, now) and (fails or @now == now)
  claim leaves_others(old self, self, pid)
  claim if succeeds { @status(pid)?.is_runnable == false }
  claim keeps_budgets(old self, self, pid)
  claim if succeeds and @slots.get(pid) is some(slot) {
    @subjects[slot].budget.carries_on_from(old @subjects[slot].budget, now)
      and @subjects[slot].budget.is_stopped()
  }

  claim fails or @ledger.uses_spares()

  slot = @begin(pid, now)
  tried = @ledger.accounts[slot].trial
  @end_trial(slot)
  if tried is some(count) { @subjects[slot].break_off_trial(count, now) }
  @subjects[slot].study.gauge.end_jobs(@ledger.accounts[slot].workers)
  @ledger.sleep(slot, now)
  @subjects[slot].budget.stop(now)
  @subjects[slot].limit_to(0)
  @rebalance()
}

// Makes a program runnable again. Like a new one, it starts by calling `safe_point`.
pub fn Allocator.wake(edit self, pid: Pid, now: Duration) fails Problem {
  claim succeeds == (old self).accepts(pid, now) and (fails or @now == now)
  claim reports_interruptions(old @ledger, @ledger)
  claim if (old self).free_cores() > 0 { leaves_others(old self, self, pid) }
  claim if succeeds { @status(pid)?.is_runnable == true }
  claim fails or @ledger.uses_spares()

  slot = @begin(pid, now)
  @ledger.wake(slot, now)
  @resume(slot)
}

// Says how many cores a program can use from now on. If it had more workers than that, it has
// stopped the extra ones.
pub fn Allocator.set_limit(edit self, pid: Pid, limit: Limit, now: Duration) fails Problem {
  claim succeeds == (old self).accepts(pid, now) and (fails or @now == now)
  claim leaves_others(old self, self, pid)
  claim if succeeds and (old self).caught_up().ledger.uses_spares() { @ledger.uses_spares() }
  claim if succeeds and (old self).status(pid) is some(was) {
    @limit_of(pid) == limit
      and @status(pid)?.is_runnable == was.is_runnable
      and @status(pid)?.workers == min(was.workers, limit)
  }

  slot = @begin(pid, now)
  cores = @ledger.accounts[slot].cores
  was = @ledger.accounts[slot].limit
  @subjects[slot].study.gauge.end_jobs(max(@ledger.accounts[slot].workers - limit, 0))
  @ledger.set_limit(slot, limit, now)
  @subjects[slot].limit_to(limit)
  prove has_same_budgets(old @subjects, @subjects) and leaves_others(old self, self, pid)

  // A program may call this after every job, so only plan again if the limit frees a core, or was
  // holding the program back.
  if limit < cores { @rebalance() } else if cores == was and limit > was { @resume(slot) }
}

// Reports the useful work that a program has done since its last report, in any unit of its own.
// It's measured soonest if that counts jobs that are partly done, but it may count only those that
// have ended. A program that reports no work for too long has stalled, whether or not it says so.
//
// A report that spans a change of workers is left out. So if they change more often than once a
// window, report whenever they do, just before or just after, and with the same time.
//
// Several reports of one program at one time, with no other call between them, count as one report
// of their sum. So a trial that they complete only ends with the next call that can change
// anything.
pub fn Allocator.report(edit self, pid: Pid, work: Size, now: Duration) fails Problem {
  claim succeeds == (old self).accepts(pid, now) and (fails or @now == now)

  slot = @slots.get(pid) else fail :unknown_program(pid)
  if now == @now and @unread_work(slot) is some(earlier) and Size.of(earlier + work) is some(sum) {
    @unread = Report { slot, work: sum }
    return
  }

  @catch_up(now)
  if @settings.policy is :measured { @unread = Report { slot, work } }
}

// Says that one of a program's workers is between jobs, or that it has none yet. Returns how many
// workers it has from now on. If that's one fewer, this worker must stop, and if it's more, the
// program must start the new ones.
pub fn Allocator.safe_point(edit self, pid: Pid, now: Duration) -> Size fails Problem {
  claim succeeds == (old self).accepts(pid, now) and (fails or @now == now)
  claim leaves_others(old self, self, pid)
  claim if succeeds {
    @status(pid)?.workers == result and @status(pid)?.cores == result
  }

  claim if succeeds and (old self).caught_up().ledger.uses_spares() { @ledger.uses_spares() }

  // It costs the program one core at most, and only for a request or because of a trial.
  claim if succeeds and (old @slots).get(pid) is some(slot) {
    was = old @ledger.accounts[slot]
    subject = old @subjects[slot]
    is_for_trial =
      old @trial is not none and subject.loans.lends_down_to is some(left) and result >= left
    may_lose_one = was.owed > 0 or is_for_trial or subject.loans.borrowed > 0
    @status(pid)?.is_runnable == was.is_runnable
      and (result == was.cores or (result == was.cores - 1 and may_lose_one))
  }

  // A worker only counts as a trial's if a trial's move brought its core.
  claim if succeeds and (old @slots).get(pid) is some(slot) {
    @subjects[slot].loans.borrowed
      <= old @subjects[slot].loans.borrowed + old @ledger.accounts[slot].from_trial
  }

  // It's charged for the cores that it's short of, until its next safe point.
  claim keeps_budgets(old self, self, pid)
  claim if succeeds and result > 0 and @slots.get(pid) is some(slot) {
    subject = @subjects[slot]
    subject.budget.carries_on_from(old @subjects[slot].budget, now)
      and subject.budget.is_charged(subject.slowdown(result), now)
  }

  slot = @begin(pid, now)
  is_starting = @ledger.accounts[slot].workers == 0
  if not is_starting { @subjects[slot].study.gauge.end_jobs(1) }
  if @should_stop_worker(slot) {
    @ledger.stop_worker(slot, now)
    @pass_core(slot)
  }

  from_trial = @ledger.accounts[slot].from_trial
  @ledger.start_workers(slot, now)
  workers = @ledger.accounts[slot].workers
  edit subject = @subjects[slot]
  if @trial is not none and from_trial > 0 { subject.grow_in_trial(from_trial, workers, now) }
  if workers > 0 { subject.budget.run(subject.slowdown(workers), now) }

  // A program that's only awake for moments could miss every tick, and so never be tried.
  if is_starting and @trial is none and @is_due(slot) { @next_tick = min(@next_tick, now) }
  workers
}

// Acts on the latest measurements, starts a trial if one is due, and takes the workers whose grace
// period has ended.
pub fn Allocator.tick(edit self, now: Duration) fails Problem {
  claim succeeds == (now >= old @now) and (fails or @now == now)
  claim reports_interruptions(old @ledger, @ledger)
  claim if succeeds { @next_tick <= now + @settings.window }
  claim has_same_budgets(old @subjects, @subjects)
  claim fails or @ledger.uses_spares()

  // A program loses no more workers than it was asked for, and none before the deadline. With no
  // grace period, one tick can both ask for a worker and take it.
  claim every slot, was in old @ledger.accounts {
    lost = was.workers - @ledger.accounts[slot].workers
    lost == 0 or (lost <= was.owed and now >= was.deadline) or now >= now + @settings.grace
  }

  claim if succeeds {
    every account in @ledger.accounts { not account.is_overdue(now) }
  }

  // A trial doesn't outlast the first tick after its time is up.
  spec timed = (old self).caught_up().trial
  claim if succeeds and @trial is some(trial) {
    if timed is some(was) and now < was.ends {
      trial == was
    } else {
      @is_on_time(trial) and @is_trial_covered()
    }
  }

  // Nor is it begun again then, unless its program never got to start the workers that it was for.
  claim if succeeds and timed is some(was) and now >= was.ends and @trial?.pid == was.pid {
    was.waits_with == (old self).status(was.pid)?.workers
      or (@settings.trial_interval is some(interval) and interval <= 0s)
  }

  @catch_up(now)
  if @trial is some(trial) and now >= trial.ends { @time_out(trial) }
  if @settings.policy is :measured { @notice_stalls() }
  @replan()
  if @trial is none { @start_due_trial() }
  spec started = self
  @take_overdue_workers()
  prove if @trial is some(trial) and started.is_on_time(trial) { @is_on_time(trial) }
  @next_tick = now + @settings.window
  @tick_by_deadlines()
}

// Returns the moves since the last call, oldest first. They pile up until they're taken.
pub fn Allocator.take_moves(edit self) -> List<Move> {
  // A host that adds up all the moves that it was ever given knows who has how many cores.
  claim @ledger.taken == old @ledger.taken + result
  claim @free_cores() == @ledger.total + net_change(@ledger.taken, none)
  claim every pid: Pid {
    (@status(pid)?.cores else 0) == net_change(@ledger.taken, pid)
  }

  @ledger.take_moves()
}

pub fn Allocator.free_cores(self) -> Size {
  claim result + @ledger.accounts.sum(account => account.cores) == @ledger.total

  @ledger.free
}

pub fn Allocator.status(self, pid: Pid) -> Status? {
  claim (result is not none) == @slots.has(pid)
  claim every account in @ledger.accounts {
    if account.pid == pid and result is some(status) { status.shows(account) }
  }

  account = @ledger.accounts[try @slots.get(pid)]
  request = Request { workers: account.owed, deadline: account.deadline }
  Status {
    is_runnable: account.is_runnable,
    cores: account.cores,
    workers: account.workers,
    request: if account.owed > 0 { request } else { none },
    trial: account.trial,
  }
}

// Returns a program's speedup table, in order of cores. While it's stalled, that shows no work on
// two.
pub fn Allocator.speedups(self, pid: Pid) -> List<Speedup>? {
  @preview(try @slots.get(pid)).study.current_table().speedups()
}

// Returns what a program's next run should be admitted with. There's none for an unknown program,
// or one that was given none and hasn't been measured.
pub fn Allocator.profile(self, pid: Pid) -> Profile? {
  @preview(try @slots.get(pid)).study.memory.profile()
}
