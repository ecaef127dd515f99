// Programs with a barrier after every few jobs, so that their workers change more often than once a
// window.
import corescale { Settings }
import simulation { Machine }
import workload { Law, Phase, Program }

const choked = Law { serial: 1.0, crosstalk: 0.1 }

fn phase(jobs: Size, lengths: [Duration], law: Law = Law {}, wait: Duration = 0s) -> Phase {
  Phase { jobs: List.filled_by(jobs, i => lengths[i % lengths.size]), scaling: :law(law), wait }
}

fn time_alone(take phases: List<Phase>, settings: Settings = Settings {}) -> Duration {
  simulation.run(Machine { cores: 16, settings }, [Program { name: "p", phases }]).finished()
}

test "a solver with a barrier after every 16 jobs of 1 ms gets the machine, even if it sleeps" {
  (wait, most) = each((0s, 2600ms), (1ms, 5s))
  expect time_alone(List.filled(2000, phase(16, [1ms], wait: wait))) <= most
}

test "short phases of uneven jobs get the machine" {
  expect time_alone(List.filled(500, phase(60, [500us, 1ms, 1500us]))) <= 2900ms
}

test "a solver with short phases that gets slower with more cores is found out" {
  expect time_alone(List.filled(2000, phase(16, [1ms], choked))) <= 37s
}
