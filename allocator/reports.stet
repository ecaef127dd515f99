// How the allocator learns about its programs, from their reports and their silences.
part of corescale

// The sum of one program's reports at the present time. The next call may add to it, so it isn't
// read until some other call comes.
type Report { slot: Size, work: Size }

// Checks a call's arguments, catches up, and returns the program's slot.
fn Allocator.begin(edit self, pid: Pid, now: Duration) -> Size {
  slot = @slots.get(pid) else fail Problem.unknown_program(pid)
  @catch_up(now)
  slot
}

// Brings the allocator up to `now`. That reads the last report, which may end a trial.
fn Allocator.catch_up(edit self, now: Duration) {
  if now < @now { fail Problem.clock_went_back }
  if @unread is not none { @read_report() }
  @now = now
}

fn Allocator.unread_work(self, slot: Size) -> Size? {
  if @unread is some(report) and report.slot == slot { report.work } else { none }
}

fn Allocator.read_report(edit self) {
  claim only_learns(old self, self) and @unread is none

  Report { slot, work } = @unread.take() else return
  is_patient = @is_patient(slot)
  news = @subjects[slot].learn(work, @now, @ledger.accounts[slot], @settings.window, is_patient)
  if news is :nothing { return }
  @update_estimate(slot)
  :measured(finding) = news else return
  if finding.useful_cores is some(cores) { @ledger.review_floor(slot, cores) }
  account = @ledger.accounts[slot]
  @subjects[slot].review_savings(account, @now)

  // A floor that has come back rules out a trial below it.
  is_below_floor = account.trial is some(count) and count < account.kept()
  if finding.ends_trial or is_below_floor { @end_trial(slot) }
}

// A program as it will be once its report is read, for a host that looks before then.
fn Allocator.preview(self, slot: Size) -> Subject {
  var subject = copy @subjects[slot]
  if @unread_work(slot) is some(work) {
    _ = subject.learn(work, @now, @ledger.accounts[slot], @settings.window, @is_patient(slot))
  }

  subject
}

fn Allocator.new_subject(self, profile: Profile?) -> Subject {
  claim result.loans.borrowed == 0 and result.loans.lends_down_to is none
  claim if @settings.policy is :equal_split { not result.study.table.has_baseline() }

  var study = Study.new(@now, profile)
  if @settings.policy is :measured and profile is some(given) {
    study.start_from_profile(given, @ledger.total)
  }

  Subject.new(study, @now)
}

fn Allocator.first_estimate(self, slot: Size) -> Estimate {
  match @settings.policy {
    :measured => :measured(@subjects[slot].study.table.curve())
    :equal_split => :equal_split(@ledger.total)
  }
}

fn Allocator.update_estimate(edit self, slot: Size) {
  curve = @subjects[slot].study.current_curve()
  is_stalled = @subjects[slot].study.gauge.is_stalled()
  @ledger.set_estimate(slot, if is_stalled { :stalled(curve) } else { :measured(curve) })
}

fn Allocator.notice_stalls(edit self) {
  claim only_moves_cores(old self, self) and has_same_workers(old @ledger, @ledger)
  claim every slot, was in old @subjects {
    identical(@subjects[slot], was.gauged(@subjects[slot].study.gauge))
  }

  for slot in 0..@subjects.size {
    has_stalled = @subjects[slot].study.gauge.tick(@ledger.accounts[slot], @now, @settings.window)
    if has_stalled { @update_estimate(slot) }
  }
}
