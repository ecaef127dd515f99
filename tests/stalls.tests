// Programs that are taken to have stalled, alone or beside others that may want their cores.
import corescale { Floor, Pid }
import ./host { guest }
import ./programs { phase, tenths }
import ./stepped_host { Conduct, SteppedHost, scaling, silent, with_pair }

test "a slow test doesn't get the others killed on an idle machine" {
  lengths = List.filled_by(30, i => if i == 29 { 3s } else { 15ms })
  expect host.run_alone(guest([phase(3000, lengths)], floor: each(1, 16))).finished <= 45s
}

test "a lone program's last jobs aren't interrupted, though they're far longer than the rest" {
  var work = phase(800, tenths)
  work.jobs.grow_by(16, 30s)
  outcome = host.run_alone(guest([work]))
  expect outcome.finished <= 42s and outcome.interruptions == 0
}

// Sixteen cores, and one program that has just been admitted.
fn with_one(floor: Floor = 1) -> SteppedHost {
  var machine = SteppedHost.new()
  machine.allocator.admit(0, 16, 0s, floor: floor)
  machine
}

// It gains nothing from more cores.
const flat = Conduct { fixed: 1000 }

// Program 0 scales perfectly until it hangs, which can be before a step's safe points or after
// them.
fn SteppedHost.run_hanging(edit self, end: Duration, hangs_at: Duration, others: [Conduct] = []) {
  while @now < end {
    var first = scaling
    if @now + 5ms > hangs_at { first.safe_points = 0 }
    if @now + 10ms > hangs_at { first.per_worker = 0 }
    @step([first] + others)
  }
}

test "a program that hangs keeps its cores while it's alone, and gives way to a newcomer" {
  hangs_at = each(4s, 4005ms)
  var machine = with_one()
  machine.run_hanging(9s, hangs_at)
  expect machine.cores(0) == 16 and machine.interruptions(0) == 0
  machine.run_hanging(10s, hangs_at)
  machine.allocator.admit(1, 16, 10s)
  machine.run_hanging(11s, hangs_at, [scaling])
  expect machine.cores(1) >= 14
}

test "a program that hangs gives way to one that only begins to gain later" {
  hangs_at = each(4s, 4005ms)
  var machine = with_pair()
  machine.run_hanging(10s, hangs_at, [flat])
  machine.run_hanging(20s, hangs_at, [scaling])
  expect machine.cores(1) >= 14
}

type HalfTicks = Int where 200 <= it <= 400
type SmallLimit = Int where 1 <= it <= 5
type AnyFloor = Int where 1 <= it <= 20

data Neighbor { limit: SmallLimit, is_asleep: Bool }

test "whenever a program hangs, it loses just the cores that the others have room for" (
  hangs: HalfTicks,
  floor: AnyFloor,
  neighbors: [Neighbor?; 3],
  do_scale: Bool,
) {
  hangs_at = hangs * 5ms
  var machine = with_one(floor), others = List<Conduct>(), awake = List<Pid>(), room = 0
  for at, neighbor in neighbors.filter_map(it => it) {
    machine.allocator.admit(at + 1, neighbor.limit, 0s)
    if neighbor.is_asleep {
      machine.allocator.sleep(at + 1, 0s)
      others.push(silent)
    } else {
      others.push(if do_scale { scaling } else { flat })
      awake.push(at + 1)
      room += neighbor.limit
    }
  }

  machine.run_hanging(hangs_at, hangs_at, others)
  (had, interruptions) = (machine.cores(0), machine.interruptions(0))
  machine.run_hanging(5s, hangs_at, others)
  expect machine.cores(0) >= min(had, 16 - room)
  expect machine.interruptions(0) - interruptions <= max(had - (16 - room), 0)
  if do_scale { expect awake.sum(pid => machine.cores(pid)) == room }
}

test "two programs that have both hung don't lose their jobs for each other" {
  hangs_at = 1s
  var machine = with_pair()
  machine.run_hanging(1s, hangs_at, [scaling])
  had = [machine.cores(0), machine.cores(1)]
  machine.run_hanging(5s, hangs_at)
  expect had[0] > 1 and had[1] > 1 and [machine.cores(0), machine.cores(1)] == had
}
