// A host whose programs have no real jobs. In each step of 10 ms they reach their safe points, then
// each reports, and then there's a tick. So a test can make one hang or misreport at any step.
import corescale { Allocator, Floor, Move, Pid, Profile }

// What a program does in one step.
pub data Conduct {
  // Its work is `fixed`, and `per_worker` more for each worker.
  fixed: Size = 0,
  per_worker: Size = 0,
  reports: Bool = true,
  // With none, it reaches one for each worker, or just one if it has no worker yet.
  safe_points: Size? = none,
}

pub const scaling = Conduct { per_worker: 1000 }
pub const hung = Conduct { safe_points: 0 }
pub const silent = Conduct { safe_points: 0, reports: false }

pub data SteppedHost { allocator: Allocator, now: Duration = 0s, moves: List<Move> = [] }

pub fn SteppedHost.new(cores: Int = 16) -> SteppedHost {
  SteppedHost { allocator: Allocator.new(cores) }
}

// Sixteen cores, and one program that has just been admitted.
pub fn with_one(floor: Floor = 1) -> SteppedHost {
  var machine = SteppedHost.new()
  machine.allocator.admit(0, 16, 0s, floor: floor)
  machine
}

// Sixteen cores, and two programs that have just been admitted. The profile and the floor are the
// first one's, and the limit is the second's.
pub fn with_pair(profile: Profile? = none, floor: Floor = 1, limit: Int = 16) -> SteppedHost {
  var host = SteppedHost.new()
  host.allocator.admit(0, 16, 0s, profile, floor)
  host.allocator.admit(1, limit, 0s)
  host
}

pub fn SteppedHost.cores(self, pid: Pid) -> Size { @allocator.status(pid)?.cores else 0 }

pub fn SteppedHost.workers(self, pid: Pid) -> Size { @allocator.status(pid)?.workers else 0 }

pub fn SteppedHost.interruptions(self, pid: Pid) -> Size {
  @moves.count(move => move.interrupts and move.donor == pid)
}

// A program's pid is its position.
pub fn SteppedHost.step(edit self, programs: [Conduct]) {
  for pid, it in programs {
    for _ in 0..(it.safe_points else max(@workers(pid), 1)) { _ = @allocator.safe_point(pid, @now) }
  }

  @now += 10ms
  for pid, it in programs {
    if it.reports {
      @allocator.report(pid, it.fixed + it.per_worker * @workers(pid), @now)
    }
  }

  @allocator.tick(@now)
  @moves.append(@allocator.take_moves())
}

pub fn SteppedHost.run(edit self, end: Duration, programs: [Conduct]) {
  while @now < end { @step(programs) }
}

// Program 0 scales perfectly, but does as `hang` says whenever it `hangs`. Program 1 gains a fifth
// as much. Returns their cores after each step.
pub fn SteppedHost.run_with_hangs(
  edit self,
  end: Duration,
  hang: Conduct,
  hangs: fn(Duration) -> Bool,
) -> List<[Int; 2]> {
  var cores = List<[Int; 2]>()
  while @now < end {
    first = if hangs(@now) { hang } else { Conduct { per_worker: 100 } }
    @step([first, Conduct { fixed: 80, per_worker: 20 }])
    cores.push([@cores(0), @cores(1)])
  }

  cores
}
