// What trials cost and what they find, in whole simulated runs with the default settings.
import corescale { Settings }
import simulation { Machine, Run }
import workload { Law, Phase, Program }

const seconds: [Duration; 3] = [1100ms, 2s, 2900ms]

// An interrupted job starts over, as a killed compiler does.
const starts_over = 10s

fn phase(jobs: Size, lengths: [Duration], serial: F64, crosstalk: F64 = 0.0) -> Phase {
  Phase {
    jobs: List.filled_by(jobs, i => lengths[i % lengths.size]),
    scaling: :law(Law { serial, crosstalk }),
  }
}

fn program(take phases: List<Phase>, redo: Duration = starts_over) -> Program {
  Program { name: "p", phases, redo }
}

fn build() -> Phase { phase(300, seconds, 0.01) }

fn run(programs: [Program], settings: Settings = Settings {}, cores: Int = 16) -> Run {
  simulation.run(Machine { cores, settings }, programs)
}

// Each program's time with an equal split, to the nearest millisecond.
fn equal_split_ms(programs: [Program]) -> List<Int> {
  run(programs, Settings { policy: :equal_split }).outcomes.map(it => (it.finished + 500us).ms())
}

test "a build alone, whose jobs take seconds and start over" {
  programs = [program([build()])]
  expect equal_split_ms(programs) == [44_709]
  outcome = run(programs).outcomes[0]
  expect outcome.finished <= 56s and outcome.interruptions == 0
}

test "five-second jobs that lose little by an interruption" {
  programs = [program([phase(120, [3100ms, 5s, 6900ms], 0.01)], redo: 1ms)]
  expect equal_split_ms(programs) == [46_788]
  expect run(programs).finished() <= 66s
}

test "half-second jobs that all end together" {
  programs = [program([phase(1200, [500ms], 0.01)])]
  expect equal_split_ms(programs) == [43_125]
  expect run(programs).finished() <= 52s
}

test "a build beside a test suite" {
  programs = [program([build()]), program([phase(120, seconds, 0.2)])]
  expect equal_split_ms(programs) == [77_973, 73_200]
  outcomes = run(programs).outcomes
  expect outcomes[0].finished <= 59s and outcomes[1].finished <= 114s
}

test "a program with long jobs begins to scale" {
  programs = [program([phase(9, seconds, 1.0), build()])]
  expect equal_split_ms(programs) == [62_709]
  expect run(programs).finished() <= 100s
}

test "a program with short jobs begins to scale" {
  programs = [program([phase(100, [20ms], 1.0), phase(2000, [20ms], 0.0)], redo: 1ms)]
  expect equal_split_ms(programs) == [4500]
  expect run(programs).finished() <= 5s
}

table Length | time: Duration {
  tiny       | 10ms
  short      | 60ms
  medium     | 500ms
  long       | 2s
  very_long  | 6s
}

table Scales       | serial: F64 | crosstalk: F64 {
  perfectly        | 0.0         | 0.0
  well             | 0.02        | 0.0
  poorly           | 0.3         | 0.0
  not_at_all       | 1.0         | 0.0
  to_a_wide_peak   | 0.1         | 0.01
  to_a_narrow_peak | 0.0         | 0.1
}

// Equal jobs end together, so that safe points are rare. A straggler takes as long as a whole
// program, and doesn't show in the safe points of the short jobs around it.
type Mix = equal | uneven | stragglers
type Cores = Int where 2 <= it <= 16

data Steady { length: Length, mix: Mix, scales: Scales }

// There are at least 15 jobs for each core, and at least six seconds of them.
fn Steady.phase(self, cores: Cores) -> Phase {
  time = @length.time
  each_core = max(15, 6000 / time.ms())
  lengths: List<Duration> = match @mix {
    :equal => [time]
    :uneven => [time * 55 / 100, time, time * 145 / 100]
    :stragglers => List.filled_by(each_core * cores / 2, i => if i == cores {
      time * each_core / 3
    } else {
      time
    })
  }

  phase(each_core * cores, lengths, @scales.serial, @scales.crosstalk)
}

fn expect_cheap_trials(programs: [Program], cores: Cores) {
  untried = run(programs, Settings { trial_interval: none }, cores)
  for pid, outcome in run(programs, Settings {}, cores).outcomes {
    expect outcome.finished <= untried.outcomes[pid].finished * 115 / 100
  }
}

test "trials cost a steady program little, whatever its jobs" (steady: Steady, cores: Cores) {
  set_time_limit(120s)
  expect_cheap_trials([program([steady.phase(cores)], redo: 1h)], cores)
}

// The two gain differently from a core. Programs that gain about the same may keep each other's.
test "trials cost neither of two programs much, whatever their jobs" (
  first: (Length, Mix),
  second: (Length, Mix),
) {
  set_time_limit(120s)
  build = Steady { length: first.0, mix: first.1, scales: :well }
  suite = Steady { length: second.0, mix: second.1, scales: :poorly }
  expect_cheap_trials([build, suite].map(it => program([it.phase(16)], redo: 1h)), 16)
}

test "a program that begins to scale gets cores, whatever its jobs and its neighbor's" (
  late: (Length, Mix),
  neighbor: (Length, Mix)?,
) {
  set_time_limit(120s)
  scaling = Steady { length: late.0, mix: late.1, scales: :well }.phase(16)
  var programs: List<Program> = [program([phase(6, [late.0.time], 1.0), scaling])]
  if neighbor is some((length, mix)) {
    programs.push(program([Steady { length, mix, scales: :poorly }.phase(16)]))
  }

  // Unnoticed, it would do all of that work on one core.
  expect run(programs).outcomes[0].finished.micros() <= scaling.jobs.sum(job => job.micros()) / 5
}

test "cores that a neighbor's trial hands over are won back without killing a slow job" {
  slow_and_quick = List.filled_by(500, i => if i == 5 { 10s } else { 60ms })
  suite = program([phase(2000, slow_and_quick, 0.3)])
  expect_cheap_trials([program([phase(40_000, [11ms, 20ms, 29ms], 0.1)]), suite], 8)
}
