// Programs that are taken to have stalled, alone or beside others that may want their cores.
import corescale { Allocator, Floor, Pid }
import ./host { guest }
import ./programs { phase, tenths }

test "a slow test doesn't get the others killed on an idle machine" {
  lengths = List.filled_by(30, i => if i == 29 { 3s } else { 15ms })
  expect host.run_alone(guest([phase(3000, lengths)], floor: each(1, 16))).finished <= 45s
}

test "a lone program's last jobs aren't interrupted, though they're far longer than the rest" {
  var work = phase(800, tenths)
  work.jobs.grow_by(16, 30s)
  outcome = host.run_alone(guest([work]))
  expect outcome.finished <= 42s and outcome.interruptions == 0
}

// A machine of 16 cores, on which program 0 scales perfectly until it hangs.
type Bench { allocator: Allocator, hangs_at: Duration, now: Duration = 0s, interruptions: Size = 0 }

fn Bench.new(hangs_at: Duration, floor: Floor = 1) -> Bench {
  var allocator = Allocator.new(16)
  allocator.admit(0, 16, 0s, floor: floor) catch problem { panic("{problem}") }
  Bench { allocator, hangs_at }
}

fn Bench.cores(self, pid: Pid) -> Size { @allocator.status(pid)?.cores else 0 }

fn Bench.workers(self, pid: Pid) -> Size { @allocator.status(pid)?.workers else 0 }

// In every 10 ms, each worker reaches a safe point, and then each program reports. So a hang can
// come before a safe point or after one. The other programs scale perfectly, or not at all.
fn Bench.run(edit self, end: Duration, others: [Pid] = [], do_scale: Bool = true) {
  while @now < end {
    for pid in [0] + others {
      if pid == 0 and @now + 5ms > @hangs_at { continue }
      for _ in 0..max(@workers(pid), 1) { _ = @allocator.safe_point(pid, @now) }
    }

    @now += 10ms
    @allocator.report(0, if @now > @hangs_at { 0 } else { 1000 * @workers(0) }, @now)
    for pid in others {
      @allocator.report(pid, if do_scale { 1000 * @workers(pid) } else { 1000 }, @now)
    }

    @allocator.tick(@now)
    @interruptions += @allocator.take_moves().count(move => move.interrupts and move.donor == 0)
  }
}

test "a program that hangs keeps its cores while it's alone, and gives way to a newcomer" {
  var bench = Bench.new(hangs_at: each(4s, 4005ms))
  bench.run(9s)
  expect bench.cores(0) == 16 and bench.interruptions == 0
  bench.run(10s)
  bench.allocator.admit(1, 16, 10s)
  bench.run(11s, [1])
  expect bench.cores(1) >= 14
}

test "a program that hangs gives way to one that only begins to gain later" {
  var bench = Bench.new(hangs_at: each(4s, 4005ms))
  bench.allocator.admit(1, 16, 0s)
  bench.run(10s, [1], do_scale: false)
  bench.run(20s, [1])
  expect bench.cores(1) >= 14
}

type HalfTicks = Int where 200 <= it <= 400
type SmallLimit = Int where 1 <= it <= 5
type AnyFloor = Int where 1 <= it <= 20

data Neighbor { limit: SmallLimit, is_asleep: Bool }

test "whenever a program hangs, it loses just the cores that the others have room for" (
  hangs: HalfTicks,
  floor: AnyFloor,
  neighbors: [Neighbor?; 3],
  do_scale: Bool,
) {
  var bench = Bench.new(hangs * 5ms, floor), awake = List<Pid>(), room = 0
  for at, neighbor in neighbors.filter_map(it => it) {
    bench.allocator.admit(at + 1, neighbor.limit, 0s)
    if neighbor.is_asleep {
      bench.allocator.sleep(at + 1, 0s)
    } else {
      awake.push(at + 1)
      room += neighbor.limit
    }
  }

  bench.run(bench.hangs_at, awake, do_scale)
  (had, interruptions) = (bench.cores(0), bench.interruptions)
  bench.run(5s, awake, do_scale)
  expect bench.cores(0) >= min(had, 16 - room)
  expect bench.interruptions - interruptions <= max(had - (16 - room), 0)
  if do_scale { expect awake.sum(pid => bench.cores(pid)) == room }
}

test "two programs that have both hung don't lose their jobs for each other" {
  var bench = Bench.new(hangs_at: 1s)
  bench.allocator.admit(1, 16, 0s)
  bench.run(1s, [1])
  had = [bench.cores(0), bench.cores(1)]
  bench.run(5s)
  expect had[0] > 1 and had[1] > 1 and [bench.cores(0), bench.cores(1)] == had
}
