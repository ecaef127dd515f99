// A developer starts a build, a test suite and an indexer together, and then does so again. The
// machine has 32 cores, or the number that's given as an argument.
import comparison
import corescale { Cores }
import simulation { Machine }
import workload { Law, Phase, Program, varied_jobs }

fn programs() -> List<Program> {
  // Files compile independently, but the linker mostly works alone.
  compile = Phase { jobs: varied_jobs(1500, 40ms, 1), scaling: :law(Law { serial: 0.01 }) }
  link = Phase { jobs: varied_jobs(150, 10ms, 2), scaling: :law(Law { serial: 0.6 }) }

  // The tests share one database.
  tests = Phase { jobs: varied_jobs(1600, 15ms, 3), scaling: :law(Law { serial: 0.2 }) }

  // The indexer's workers get in each other's way, so that it slows down with more than three.
  index = Phase {
    jobs: varied_jobs(2500, 5ms, 4),
    scaling: :law(Law { serial: 0.2, crosstalk: 0.08 }),
  }

  [
    Program { name: "build", phases: [compile, link] },
    Program { name: "tests", phases: [tests] },
    Program { name: "indexer", phases: [index], arrives: 1s },
  ]
}

fn cores_from_args() -> Cores? {
  match Env.args() {
    [] => 32
    [count] => Cores.of(try count.to_int())
    else => none
  }
}

fn main() -> u8 {
  cores = cores_from_args() else {
    Log.line("usage: demo [CORES]")
    return 2
  }

  result = comparison.compare(Machine { cores, noise: 0.02 }, programs(), with_second_run: true)
  Console.print("Time from arrival to finish\n{result.times_text()}")
  Console.print("Cores over time (a full bar is all {cores})\n{result.chart_text()}")
  Console.print("Speedup tables at the end of the first run (cores: speedup)")
  for outcome in result.measured.outcomes {
    points = outcome.speedups.map(it => "{it.cores}: {(F64(it.speedup) / 1000.0).to_fixed(1)}")
    Console.print("  {outcome.name.pad_end(8)} {points.join(", ")}")
  }

  0
}
