// What trials cost and what they find, in whole simulated runs with the default settings.
import corescale { Settings }
import simulation { Machine, Run }
import workload { Law, Phase, Program }

const seconds: [Duration; 3] = [1100ms, 2s, 2900ms]

// An interrupted job starts over, as a killed compiler does.
const starts_over = 10s

fn phase(jobs: Size, lengths: [Duration], serial: F64, crosstalk: F64 = 0.0) -> Phase {
  Phase {
    jobs: List.filled_by(jobs, i => lengths[i % lengths.size]),
    scaling: :law(Law { serial, crosstalk }),
  }
}

fn program(take phases: List<Phase>, redo: Duration = starts_over) -> Program {
  Program { name: "p", phases, redo }
}

fn build() -> Phase { phase(300, seconds, 0.01) }

fn run(programs: [Program], settings: Settings = Settings {}, cores: Int = 16) -> Run {
  simulation.run(Machine { cores, settings }, programs)
}

// Each program's time with an equal split, to the nearest millisecond.
fn equal_split_ms(programs: [Program]) -> List<Int> {
  run(programs, Settings { policy: :equal_split }).outcomes.map(it => (it.finished + 500us).ms())
}

test "a build alone, whose jobs take seconds and start over" {
  programs = [program([build()])]
  expect equal_split_ms(programs) == [44_709]
  outcome = run(programs).outcomes[0]
  expect outcome.finished <= 56s and outcome.interruptions == 0
}

test "five-second jobs that lose little by an interruption" {
  programs = [program([phase(120, [3100ms, 5s, 6900ms], 0.01)], redo: 1ms)]
  expect equal_split_ms(programs) == [46_788]
  expect run(programs).finished() <= 66s
}

test "half-second jobs that all end together" {
  programs = [program([phase(1200, [500ms], 0.01)])]
  expect equal_split_ms(programs) == [43_125]
  expect run(programs).finished() <= 52s
}

test "a build beside a test suite" {
  programs = [program([build()]), program([phase(120, seconds, 0.2)])]
  expect equal_split_ms(programs) == [77_973, 73_200]
  outcomes = run(programs).outcomes
  expect outcomes[0].finished <= 59s and outcomes[1].finished <= 114s
}

test "a program with long jobs begins to scale" {
  programs = [program([phase(9, seconds, 1.0), build()])]
  expect equal_split_ms(programs) == [62_709]
  expect run(programs).finished() <= 100s
}

test "a program with short jobs begins to scale" {
  programs = [program([phase(100, [20ms], 1.0), phase(2000, [20ms], 0.0)], redo: 1ms)]
  expect equal_split_ms(programs) == [4500]
  expect run(programs).finished() <= 5s
}
