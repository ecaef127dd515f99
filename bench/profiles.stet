// Measures what a wrong profile costs in simulated time, for README.md. Every job starts over if
// it's interrupted.
import unicode

import corescale { Profile, Settings }
import simulation { Machine, Outcome }
import workload { Law, Phase, Program }

// Jobs of 55%, 100% and 145% of `mean` in turn.
fn phase(count: Size, mean: Duration, law: Law) -> Phase {
  Phase { jobs: List.filled_by(count, i => mean * (55 + i % 3 * 45) / 100), scaling: :law(law) }
}

fn run(
  take phases: List<Phase>,
  profile: Profile? = none,
  settings: Settings = Settings {},
) -> Outcome {
  program = Program { name: "p", phases, redo: 1h, profile }
  simulation.run(Machine { cores: 16, settings }, [program]).outcomes[0]
}

fn seconds(time: Duration) -> Text { "{time.float_seconds().to_fixed(1)} s" }

// `earlier` is what the program did when the wrong profile was taken.
fn row(name: Str, earlier: Phase, later: Phase) -> List<Text> {
  first = run([earlier])
  untried = Settings { trial_interval: none }
  [
    name,
    seconds(run([later]).finished),
    seconds(run([later], run([later]).profile).finished),
    seconds(run([later], first.profile).finished),
    seconds(run([earlier, later]).finished - first.finished),
    seconds(run([later], none, untried).finished),
    seconds(run([later], first.profile, untried).finished),
  ]
}

fn main() {
  var rows: List<List<Text>> = [
    ["", "none", "right", "wrong", "changed in a run", "none, trials off", "wrong, trials off"],
  ]

  for (count, mean) in [(1000, 20ms), (300, 2s), (48, 2s)] {
    scaling = phase(count, mean, Law {})
    choked = phase(count, mean, Law { serial: 1.0, crosstalk: 0.1 })
    rows.push(row("choked, {count} jobs of {mean}", scaling, choked))
    rows.push(row("scaling, {count} jobs of {mean}", choked, scaling))
  }

  Console.print(unicode.format_table(rows, [:left, :right, :right, :right, :right, :right, :right]))
}
