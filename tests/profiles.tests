// Programs that are run again with the profile of an earlier run, in whole simulated runs.
import crc
import random

import simulation { Machine }
import workload { Law, Phase, Program, varied_jobs }

// The checksum was taken before there were profiles. It has to be taken again after any change
// that's meant to move cores differently.
test "if no program is given a profile, every move is as it was before there were any" {
  var rng = random.new(1), checksum: u32 = 0
  for seed in 0..40 {
    programs = List.filled_by(rng.between(1, 4), _ => {
      phases = List.filled_by(rng.between(1, 3), _ => Phase {
        jobs: varied_jobs(rng.between(1, 300), rng.between(1, 12).pow(2) * 1ms),
        scaling: :law(Law { serial: rng.float().powi(3), crosstalk: rng.float().powi(4) / 10.0 }),
        wait: rng.below(2) * 30ms,
      })

      Program { name: "p", phases, arrives: rng.below(1000) * 1ms }
    })

    machine = Machine { cores: rng.between(2, 24), noise: F64(seed % 3) / 20.0 }
    checksum = crc.crc32(checksum, "{simulation.run(machine, programs).moves}")
  }

  expect checksum == 364_971_272
}
