// Programs that are taken to have stalled, alone or beside others that may want their cores.
import corescale { Move, Pid }
import workload { Law, Phase }
import ./host { Reports, guest }
import ./programs { phase, run_alone, serial, tenths }
import ./stepped_host { Conduct, SteppedHost, hung, scaling, silent, with_one, with_pair }

test "a slow test doesn't get the others killed on an idle machine" {
  lengths = List.filled_by(30, i => if i == 29 { 3s } else { 15ms })
  expect host.run_alone(guest([phase(3000, lengths)], floor: each(1, 16))).finished <= 45s
}

test "a lone program's last jobs aren't interrupted, though they're far longer than the rest" {
  var work = phase(800, tenths)
  work.jobs.grow_by(16, 30s)
  outcome = host.run_alone(guest([work]))
  expect outcome.finished <= 42s and outcome.interruptions == 0
}

// It gains nothing from more cores.
const flat = Conduct { fixed: 1000 }

// Program 0 scales perfectly until it hangs, which can be before a step's safe points or after
// them.
fn SteppedHost.run_hanging(edit self, end: Duration, hangs_at: Duration, others: [Conduct] = []) {
  while @now < end {
    var first = scaling
    if @now + 5ms > hangs_at { first.safe_points = 0 }
    if @now + 10ms > hangs_at { first.per_worker = 0 }
    @step([first] + others)
  }
}

test "a program that hangs keeps its cores while it's alone, and gives way to a newcomer" {
  hangs_at = each(4s, 4005ms)
  var machine = with_one()
  machine.run_hanging(9s, hangs_at)
  expect machine.cores(0) == 16 and machine.interruptions(0) == 0
  machine.run_hanging(10s, hangs_at)
  machine.allocator.admit(1, 16, 10s)
  machine.run_hanging(11s, hangs_at, [scaling])
  expect machine.cores(1) >= 14
}

test "a program that hangs gives way to one that only begins to gain later" {
  hangs_at = each(4s, 4005ms)
  var machine = with_pair()
  machine.run_hanging(10s, hangs_at, [flat])
  machine.run_hanging(20s, hangs_at, [scaling])
  expect machine.cores(1) >= 14
}

type HalfTicks = Int where 200 <= it <= 400
type SmallLimit = Int where 1 <= it <= 5
type AnyFloor = Int where 1 <= it <= 20

data Neighbor { limit: SmallLimit, is_asleep: Bool }

test "whenever a program hangs, it loses just the cores that the others have room for" (
  hangs: HalfTicks,
  floor: AnyFloor,
  neighbors: [Neighbor?; 3],
  do_scale: Bool,
) {
  hangs_at = hangs * 5ms
  var machine = with_one(floor), others = List<Conduct>(), awake = List<Pid>(), room = 0
  for at, neighbor in neighbors.filter_map(it => it) {
    machine.allocator.admit(at + 1, neighbor.limit, 0s)
    if neighbor.is_asleep {
      machine.allocator.sleep(at + 1, 0s)
      others.push(silent)
    } else {
      others.push(if do_scale { scaling } else { flat })
      awake.push(at + 1)
      room += neighbor.limit
    }
  }

  machine.run_hanging(hangs_at, hangs_at, others)
  (had, interruptions) = (machine.cores(0), machine.interruptions(0))
  machine.run_hanging(5s, hangs_at, others)
  expect machine.cores(0) >= min(had, 16 - room)
  expect machine.interruptions(0) - interruptions <= max(had - (16 - room), 0)
  if do_scale { expect awake.sum(pid => machine.cores(pid)) == room }
}

test "two programs that have both hung don't lose their jobs for each other" {
  hangs_at = 1s
  var machine = with_pair()
  machine.run_hanging(1s, hangs_at, [scaling])
  had = [machine.cores(0), machine.cores(1)]
  machine.run_hanging(5s, hangs_at)
  expect had[0] > 1 and had[1] > 1 and [machine.cores(0), machine.cores(1)] == had
}

test "a program that hangs loses its cores to one that gains, with or without its zeros" {
  var pair = with_pair()
  cores = pair.run_with_hangs(20s, each(hung, silent), now => now >= 5s)
  expect cores[499][0] > 8 and cores[549][1] >= 14
  expect cores[549..].all(it => it[0] == 1)
}

type Ticks = Int where 1 <= it <= 300

test "a program loses its cores within half a second whenever it hangs, and has them back after" (
  has_zeros: Bool,
  runs: Ticks,
  hangs: Ticks,
) {
  // It runs for a while, hangs for a while, and does both again.
  (working, period) = (runs + 100, runs + 100 + hangs + 50)
  hang = if has_zeros { hung } else { silent }
  var pair = with_pair()
  cores = pair.run_with_hangs(period * 2 * 10ms, hang, now => now.ms() / 10 % period >= working)
  for start in [0, period] {
    expect cores[start + working - 50..start + working].any(it => it[0] >= 14)
    expect cores[start + working + 49..start + period].all(it => it[0] == 1)
  }
}

// A host can't tell this from a hang. The suite would take 45 s on the one core that it had.
test "a program that counts whole jobs loses its cores while they're all far longer than before" {
  build: List<Phase> = [phase(800, tenths), phase(16, [30s]), phase(1500, tenths)]
  suite: List<Phase> = [phase(2250, [20ms], Law { serial: 0.2 })]
  reports: Reports = each(:with_zeros, :without_zeros)
  expect host.run([build, suite].map(it => guest(it, reports: reports)))[1].finished <= 20s
}

test "a program that was wrongly taken to have stalled has its cores back when a job ends" {
  phases: List<Phase> = [phase(800, tenths), phase(16, [5s]), phase(1500, tenths)]
  neighbor: List<Phase> = [phase(2500, [20ms], serial)]

  // The two large phases take 19 s. The first long job runs alone, and so does the second, which
  // starts before the first is reported. The other 14 run together.
  reports: Reports = each(:with_zeros, :without_zeros)
  expect host.run([phases, neighbor].map(it => guest(it, reports: reports)))[0].finished
    <= 19s + 5s * 3
}

test "a program that hangs from the start loses the cores that its profile won" {
  var first = with_pair()
  _ = first.run_with_hangs(5s, hung, _ => false)
  var second = with_pair(first.allocator.profile(0))
  expect second.allocator.safe_point(0, 0s) == 15
  cores = second.run_with_hangs(2s, each(hung, silent), _ => true)
  expect cores[59][1] >= 14 and cores[59..].all(it => it[0] == 1)
  expect second.allocator.profile(0) == first.allocator.profile(0)
}

test "a program that hangs loses its floor's cores to one that gains, and keeps the rest" {
  (limit, kept) = each((16, 1), (12, 4), (10, 6), (1, 15))
  var pair = with_pair(floor: 6, limit: limit)
  cores = pair.run_with_hangs(5s, each(hung, silent), now => now >= 2s)
  expect cores[250..].all(it => it == [kept, min(limit, 15)])
  expect cores[100..].all(it => it[0] >= kept)
}

test "a floor holds through a pause that's too short to be a stall" {
  var pair = with_pair(floor: 6)
  cores = pair.run_with_hangs(5s, each(hung, silent), now => 2s <= now < 2200ms)
  expect cores[100..].all(it => it[0] >= 6)
}

test "a floor's jobs aren't interrupted for a stall if nobody would gain" {
  neighbor = phase(10_000, [20ms], serial)
  phases = [phase(800, tenths), phase(15, [30s])]
  expect host.run([guest(phases), guest([neighbor])])[0].interruptions >= 14
  expect host.run([guest(phases, floor: 16), guest([neighbor])])[0].interruptions == 0
}

test "a program that hangs before it has a worker keeps the cores that its profile won" {
  running = Conduct { fixed: 800, per_worker: 200 }
  var machine = with_one()
  machine.run(5s, [running])
  machine.allocator.admit(1, 16, 5s, run_alone([phase(3000, [20ms])]).profile)
  for time in [6s, 60s] {
    machine.run(time, [running, hung])
    expect [machine.cores(0), machine.cores(1)] == [1, 15]
  }
}

test "hung programs keep their last cores, so one that's waiting only starts when one exits" {
  var machine = SteppedHost.new(cores: 2)
  for pid in 0..2 { machine.allocator.admit(pid, 2, 0s) }
  machine.run(1s, [scaling, scaling])
  machine.run(2s, [hung, hung])
  machine.allocator.admit(2, 2, 2s)
  machine.run(60s, [hung, hung, scaling])
  expect machine.cores(2) == 0
  machine.allocator.exit(0, 60s)
  expect machine.allocator.take_moves()
    == [Move { at: 60s, donor: 0, receiver: 2, cores: 1, reason: :first_core }]
}
