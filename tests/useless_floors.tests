// Programs with a floor that are measured, rightly or not, to gain nothing from some of its cores.
import corescale { Floor, Settings }
import workload { Phase }
import ./host { guest, phase, tenths }

const no_trials = Settings { trial_interval: none }

// The program is alone, and counts whole jobs.
fn time_alone(take phases: List<Phase>, floor: Floor, settings: Settings) -> Duration {
  var alone = guest(phases)
  alone.program.floor = floor
  host.run([alone], settings)[0].finished
}

test "a floor doesn't leave a program on a few cores once its jobs get longer" {
  phases = [phase(49, [2ms, 4ms, 6ms]), phase(3000, [250ms, 500ms, 750ms])]
  expect time_alone(phases, 6, Settings {}) <= 150s
}

test "nor does it with trials off" {
  expect time_alone([phase(17, tenths), phase(2000, [1s, 2s, 3s])], 6, no_trials) <= 420s
}
