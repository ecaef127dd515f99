// Programs with a floor that are measured, rightly or not, to gain nothing from some of its cores.
import corescale { Floor, Settings }
import workload { Phase }
import ./host { guest, phase, tenths }

const no_trials = Settings { trial_interval: none }

// The program is alone, and counts whole jobs.
fn time_alone(take phases: List<Phase>, floor: Floor, settings: Settings) -> Duration {
  var alone = guest(phases)
  alone.program.floor = floor
  host.run([alone], settings)[0].finished
}

test "a floor doesn't leave a program on a few cores once its jobs get longer" {
  phases = [phase(49, [2ms, 4ms, 6ms]), phase(3000, [250ms, 500ms, 750ms])]
  expect time_alone(phases, 6, Settings {}) <= 150s
}

test "nor does it with trials off" {
  expect time_alone([phase(17, tenths), phase(2000, [1s, 2s, 3s])], 6, no_trials) <= 420s
}

type AnyFloor = Int where 2 <= it <= 20
type FirstJobs = Int where 1 <= it <= 200
type Millis = Int where 2 <= it <= 400

// It's allowed a few batches to find out that its floor is in the way, and to grow again.
test "however a lone program's jobs change, its floor doesn't keep it from free cores" (
  floor: AnyFloor,
  first: (FirstJobs, Millis),
  later: Millis,
  has_trials: Bool,
) {
  set_time_limit(120s)
  phases = [(first.0, first.1), (3000, later)].map(((jobs, ms)) => {
    phase(jobs, [ms * 500us, ms * 1ms, ms * 1500us])
  })

  settings = if has_trials { Settings {} } else { no_trials }
  expect time_alone(phases, floor, settings) <= time_alone(phases, 1, settings) + later * 100ms + 1s
}
