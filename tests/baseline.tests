// A program's first measurement is its baseline, so one that starts slowly seems to scale far too
// well. The simulation can't show that, since a lone worker there always has the same pace.
import corescale { Allocator }

// Program 1 scales perfectly. Program 0 gets three quarters as much from each extra core, and does
// its first job at `slow` percent of its pace. Returns how many cores program 1 had on average, in
// the ten seconds after `time`.
fn cores_after(time: Duration, cores: Int, job: Duration, slow: Int) -> F64 {
  var allocator = Allocator.new(cores), now = 0s, workers = [0, 0], total = 0
  for pid in 0..2 { allocator.admit(pid, cores, now) }
  while now < time + 10s {
    if now.ms() % job.ms() == 0 {
      for pid in 0..2 {
        for _ in 0..max(workers[pid], 1) { workers[pid] = allocator.safe_point(pid, now) }
      }
    }

    now += 10ms
    allocator.report(0, if now <= job { slow } else { 25 + 75 * workers[0] }, now)
    allocator.report(1, 100 * workers[1], now)
    allocator.tick(now)
    for move in allocator.take_moves() {
      if move.interrupts and move.donor is some(pid) { workers[pid] -= 1 }
    }

    if now > time { total += allocator.status(1)?.cores else 0 }
  }

  F64(total) / 1000.0
}

test "a program that started slowly doesn't keep the machine for an hour" {
  expect cores_after(1h, 16, 2s, 50) >= 12.0
}

type CoresTo32 = Int where 4 <= it <= 32
type Windows = Int where 1 <= it <= 300

// Any faster, and the speedups wouldn't put the baseline in doubt.
type Slow = Int where 1 <= it <= 60

// The trial is priced at four jobs' length, which half of the budget earns in 160.
test "a baseline that's in doubt is put right within 200 jobs, however long they are" (
  cores: CoresTo32,
  windows: Windows,
  slow: Slow,
) {
  job = windows * 10ms
  expect cores_after(5s + job * 200, cores, job, slow) > F64(cores) / 2.0
}
