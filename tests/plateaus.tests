// Programs that stop gaining from more cores, and may gain again further on.
import corescale { Settings }
import simulation { Machine, Outcome }
import workload { Listed, Phase, Program }

// An interrupted job starts over.
fn program(take jobs: List<Duration>, take speedups: Listed) -> Program {
  Program { name: "p", phases: [Phase { jobs, scaling: :listed(speedups) }], redo: 1h }
}

fn run(programs: [Program], settings: Settings = Settings {}) -> List<Outcome> {
  simulation.run(Machine { cores: 16, settings }, programs).outcomes
}

test "a program that gains nothing from its second core, but does from more, gets them" {
  speedups: Listed = each([0.9, 2.5, 3.4, 4.3, 5.2, 6.0, 7.0], [1.0, 1.0, 4.0, 4.0, 4.0, 4.0, 8.0])
  expect run([program(List.filled(2000, 20ms), speedups)])[0].finished <= 12s
}
