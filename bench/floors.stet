// Measures what a floor costs in simulated time, for README.md. Every job starts over if it's
// interrupted.
import unicode

import corescale { Floor, Settings }
import simulation { Machine }
import workload { Law, Phase, Program }

// Jobs of 55%, 100% and 145% of `mean` in turn.
fn program(count: Size, mean: Duration, law: Law) -> Program {
  jobs = List.filled_by(count, i => mean * (55 + i % 3 * 45) / 100)
  Program { name: "p", phases: [Phase { jobs, scaling: :law(law) }], redo: 1h }
}

fn times(programs: [Program], settings: Settings = Settings {}) -> Text {
  outcomes = simulation.run(Machine { cores: 16, settings }, programs).outcomes
  outcomes.map(it => "{it.turnaround().float_seconds().to_fixed(1)} s").join(", ")
}

const floors: [Floor; 3] = [1, 6, 16]

// The first program is the one with the floor.
fn row(name: Str, take programs: List<Program>) -> List<Text> {
  var cells: List<Text> = [name]
  for floor in floors {
    programs[0].floor = floor
    cells.push(times(programs))
  }

  cells.push(times(programs, Settings { policy: :equal_split }))
  cells
}

fn main() {
  suite = program(120, 2s, Law { serial: 0.2 })
  build = program(600, 2s, Law { serial: 0.01 })
  serial = program(3000, 20ms, Law { serial: 1.0 })
  rows: List<List<Text>> = [
    ["", "no floor", "floor of 6", "floor of 16", "equal split"],
    row("suite, then build", [suite, Program { ..build, arrives: 20s }]),
    row("build, then suite", [Program { ..suite, arrives: 20s }, build]),
    row("serial, and build", [serial, program(30_000, 20ms, Law { serial: 0.01 })]),
    row("peak at three, alone", [program(3000, 20ms, Law { crosstalk: 0.1 })]),
    row("choked, alone", [program(3000, 20ms, Law { serial: 1.0, crosstalk: 0.1 })]),
  ]

  Console.print(unicode.format_table(rows, [:left, :right, :right, :right, :right]))
}
