// Programs that stop gaining from more cores, and may gain again further on.
import corescale { Trial }
import workload { Law, Listed, Phase, Program, varied_jobs }
import ./programs { no_trials, program, run }
import ./steady { Length }

test "a program that gains nothing from its second core, but does from more, gets them" {
  speedups: Listed = each([0.9, 2.5, 3.4, 4.3, 5.2, 6.0, 7.0], [1.0, 1.0, 4.0, 4.0, 4.0, 4.0, 8.0])
  work = Phase { jobs: List.filled(2000, 20ms), scaling: :listed(speedups) }
  expect run([program([work])]).outcomes[0].finished <= 12s
}

type PlateauLength = Length where it is :of_30ms | :of_300ms | :of_3s

// What each core on the plateau adds to the speedup.
table Slope | gain: F64 {
  rising    | 0.02
  level     | 0.0
  sagging   | -0.03
  falling   | -0.1
}

// Twice this still leaves a core for a neighbor.
type Stop = Int where 1 <= it <= 7

// It scales perfectly up to `stop` cores, and then not at all until twice that, or four.
data Plateau { stop: Stop, slope: Slope, length: PlateauLength }

fn Plateau.end(self) -> Int { max(@stop * 2, 4) }

// It has this speedup at the plateau's end and beyond, and work for `time` on that many cores.
fn Plateau.program(self, beyond: F64, time: Duration) -> Program {
  speedups = List.filled_by(@end() - 1, i => {
    cores = i + 2
    F64(min(cores, @stop)) + F64(max(cores - @stop, 0)) * @slope.gain
  })

  jobs = varied_jobs(time.ms() * @end() / @length.time.ms(), @length.time)
  program([Phase { jobs, scaling: :listed(speedups[..@end() - 2] + [beyond]) }])
}

// A test suite that gains a little from every core, and runs for longer than this.
fn suite(length: Length, time: Duration) -> Program {
  jobs = varied_jobs(time.ms() * 3 / length.time.ms(), length.time, 1)
  program([Phase { jobs, scaling: :law(Law { serial: 0.3 }) }])
}

test "a gain at twice the count where a program stopped gaining is found, or at four cores" (
  plateau: Plateau,
  has_neighbor: Bool,
) {
  set_time_limit(120s)
  found = 10s + plateau.length.time * 400
  var programs: List<Program> = [plateau.program(F64(plateau.end()), found * 5 / 4)]
  if has_neighbor { programs.push(suite(plateau.length, found * 2)) }

  // Unnoticed, it would take about two and a half times `found`, or more.
  expect run(programs).outcomes[0].finished <= found * 2
}

table Cliff | speedup: F64 {
  mild      | 0.8
  steep     | 0.2
}

// The program runs for anything from 15 jobs' length to 1,000.
table Duty | jobs: Int {
  brief    | 15
  middling | 120
  lasting  | 1000
}

test "looking past a plateau costs little, even if all that's there is a cliff" (
  plateau: Plateau,
  cliff: Cliff,
  duty: Duty,
  neighbor: PlateauLength?,
) {
  set_time_limit(120s)
  time = max(plateau.length.time * duty.jobs, 3s)
  var programs: List<Program> = [plateau.program(cliff.speedup, time)]
  if neighbor is some(length) {
    programs.push(suite(length, max(min(time, 100s), length.time * 30)))
  }

  untried = run(programs, no_trials).outcomes
  for pid, outcome in run(programs).outcomes {
    expect outcome.finished <= untried[pid].finished * 115 / 100
  }
}

test "a program with long jobs isn't tried over the same cliff again and again" {
  programs = [Plateau { stop: 4, slope: :falling, length: :of_3s }.program(0.2, 45s)]
  untried = run(programs, no_trials).outcomes
  expect run(programs).outcomes[0].finished <= untried[0].finished * 115 / 100
}

test "a program that's just past its plateau doesn't keep lending the core that got it there" {
  past = Plateau { stop: 7, slope: :falling, length: :of_3s }.program(14.0, 600s)
  expect run([past, suite(:of_3s, 1000s)]).outcomes[0].finished <= 600s * 115 / 100
}

// It starts with nothing beyond its plateau, so that it can't get there by doubling.
test "a gain beyond a plateau is found, though the lender's jobs are far longer than a trial" (
  plateau: Plateau,
  lender: PlateauLength,
) {
  set_time_limit(120s)
  job = max(plateau.length.time, lender.time)
  if job > plateau.length.time * 10 { return }
  found = 10s + job * 200
  early = plateau.program(F64(plateau.stop) - 0.5, job * 10)
  late = plateau.program(F64(plateau.end()), found * 5 / 4)
  programs = [Program { ..late, phases: early.phases + late.phases }, suite(lender, found * 4)]
  expect run(programs).outcomes[0].finished <= found * 2
}

test "a newcomer ends a look past a plateau that's still gathering its cores" {
  flat = Plateau { stop: 4, slope: :level, length: :of_3s }.program(4.0, 200s)
  newcomer = Program { name: "new", phases: [Phase { jobs: [1s] }], arrives: 142500ms }
  moves = run([flat, suite(:of_3s, 500s), newcomer]).moves
  loans = moves.filter(move => move.reason == :trial(Trial { pid: 0, cores: 8 }))
  expect loans.any(move => 142s < move.at < newcomer.arrives)
  expect not loans.any(move => newcomer.arrives <= move.at < newcomer.arrives + 1s)
}
