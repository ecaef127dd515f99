// The least that a host has to do. Two pretend programs do a fixed amount of work each millisecond,
// and each has a worker between jobs that often.
import corescale { Allocator }

// Program 0 scales perfectly. Program 1 gets a fifth of a core's worth from each extra one.
fn work_done(pid: Int, workers: Int) -> Int {
  if pid == 0 { 100 * workers } else { 80 + 20 * workers }
}

fn main() {
  var allocator = Allocator.new(8), now = 0s, workers = [0, 0]
  for pid in 0..2 { allocator.admit(pid, limit: 8, now) }
  while now < 100ms {
    for pid in 0..2 { workers[pid] = allocator.safe_point(pid, now) }
    now += 1ms
    for pid in 0..2 { allocator.report(pid, work_done(pid, workers[pid]), now) }
    if now >= allocator.next_tick { allocator.tick(now) }
    for move in allocator.take_moves() {
      if move.interrupts and move.donor is some(pid) { workers[pid] -= 1 }
    }
  }

  Console.print("workers: {workers}")
}
