// A program's table outlasts the phase that it was measured in. These check that what it says of an
// earlier phase doesn't keep cores from a neighbor that would use them.
import corescale { Settings }
import simulation { Machine }
import workload { Law, Phase, Program, varied_jobs }

fn phase(jobs: Size, law: Law, wait: Duration = 0s) -> Phase {
  Phase { jobs: varied_jobs(jobs, 20ms), scaling: :law(law), wait }
}

test "a build that wakes to link doesn't keep the cores that it compiled on" {
  compile = phase(250, Law {})
  build = Program { name: "build", phases: [compile, phase(3000, Law { serial: 1.0 }, 1s)] }
  suite = Program { name: "tests", phases: [phase(9000, Law { serial: 0.03 })], arrives: 500ms }
  outcomes = simulation.run(Machine { cores: 64 }, [build, suite]).outcomes

  // The suite takes a little over 8 s on 63 cores.
  expect outcomes[1].turnaround() <= 10s
  expect outcomes[0].cores_at(5s) <= 2
}
