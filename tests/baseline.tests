// A program's first measurement is its baseline, so one that starts slowly seems to scale far too
// well. The simulation can't show that, since a lone worker there always has the same pace.
import workload { Law, Phase }
import ./host { guest }
import ./programs { phase, tenths }
import ./stepped_host { Conduct, SteppedHost }

// Program 1 scales perfectly. Program 0 gets three quarters as much from each extra core, and does
// its first job at `slow` percent of its pace. Returns how many cores program 1 had on average, in
// the ten seconds after `time`.
fn cores_after(time: Duration, cores: Int, job: Duration, slow: Int) -> F64 {
  var machine = SteppedHost.new(cores), total = 0
  for pid in 0..2 { machine.allocator.admit(pid, cores, 0s) }
  while machine.now < time + 10s {
    safe_points: Size? = if machine.now.ms() % job.ms() == 0 { none } else { 0 }
    first = if machine.now < job {
      Conduct { fixed: slow, safe_points }
    } else {
      Conduct { fixed: 25, per_worker: 75, safe_points }
    }

    machine.step([first, Conduct { per_worker: 100, safe_points }])
    if machine.now > time { total += machine.cores(1) }
  }

  F64(total) / 1000.0
}

test "a program that started slowly doesn't keep the machine for an hour" {
  expect cores_after(1h, 16, 2s, 50) >= 12.0
}

type CoresTo32 = Int where 4 <= it <= 32
type Windows = Int where 1 <= it <= 300

// Any faster, and the speedups wouldn't put the baseline in doubt.
type Slow = Int where 1 <= it <= 60

// The trial is priced at four jobs' length, which half of the budget earns in 160.
test "a baseline that's in doubt is put right within 200 jobs, however long they are" (
  cores: CoresTo32,
  windows: Windows,
  slow: Slow,
) {
  job = windows * 10ms
  expect cores_after(5s + job * 200, cores, job, slow) > F64(cores) / 2.0
}

// Its first batch is a third as fast as the rest, so it seems to gain more than its neighbor does.
test "a baseline that's in doubt is put right for a program that counts whole jobs too" {
  law = Law { serial: 0.02 }
  slow_starter: List<Phase> = [phase(17, [300ms], law), phase(60_000, tenths, law)]
  neighbor: List<Phase> = [phase(30_000, tenths)]

  // The neighbor takes 200 s on 15 cores. Otherwise it has one until the other ends, after 500 s.
  expect host.run([guest(slow_starter), guest(neighbor)])[1].finished <= 200s + 100ms * 2000
}
