// Measures what trials cost in simulated time, for README.md. Every job starts over if it's
// interrupted.
import unicode

import corescale { Settings }
import simulation { Machine }
import workload { Law, Phase, Program }

// Jobs of 55%, 100% and 145% of `mean` in turn, which take `work` on one core.
fn program(work: Duration, mean: Duration, serial: F64) -> Program {
  jobs = List.filled_by(work.ms() / mean.ms(), i => mean * (55 + i % 3 * 45) / 100)
  Program { name: "p", phases: [Phase { jobs, scaling: :law(Law { serial }) }], redo: 1h }
}

fn times(programs: [Program], settings: Settings) -> Text {
  outcomes = simulation.run(Machine { cores: 16, settings }, programs).outcomes
  outcomes.map(it => "{it.finished.float_seconds().to_fixed(1)} s").join(", ")
}

fn row(name: Str, programs: [Program]) -> List<Text> {
  [
    name,
    times(programs, Settings {}),
    times(programs, Settings { trial_interval: none }),
    times(programs, Settings { policy: :equal_split }),
  ]
}

fn main() {
  var rows: List<List<Text>> = [["", "default", "trials off", "equal split"]]
  for mean in [20ms, 500ms, 2s, 5s, 20s] {
    rows.push(row("a build with jobs of {mean}", [program(600s, mean, 0.01)]))
  }

  build = program(600s, 2s, 0.01)
  rows.push(row("beside a test suite", [build, program(240s, 2s, 0.2)]))
  late = Program { ..build, phases: program(18s, 2s, 1.0).phases + build.phases }
  rows.push(row("after a serial phase", [late]))
  rows.push(row("two that gain the same", [program(600s, 20ms, 0.0), program(600s, 2s, 0.0)]))
  Console.print(unicode.format_table(rows, [:left, :right, :right, :right]))
}
