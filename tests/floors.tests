// Programs that are given a floor, in whole simulated runs.
import crc
import random

import comparison
import simulation { Machine }
import workload { Law, Phase, Program, varied_jobs }

// Up to five programs, which arrive at different times, may sleep, and may scale backwards.
fn drawn_crowd(edit rng: random.Rng) -> List<Program> {
  List.filled_by(rng.between(1, 5), _ => {
    phases = List.filled_by(rng.between(1, 3), _ => Phase {
      jobs: varied_jobs(rng.between(1, 400), rng.between(1, 12).pow(2) * 1ms),
      scaling: :law(Law { serial: rng.float().powi(3), crosstalk: rng.float().powi(4) / 10.0 }),
      wait: rng.below(2) * 30ms,
    })

    Program { name: "p", phases, arrives: rng.below(1000) * 1ms }
  })
}

// The checksum was taken before there were floors. It has to be taken again after any change that's
// meant to move cores differently.
test "if no program is given a floor, every move is as it was before there were any" {
  var rng = random.new(2), checksum: u32 = 0
  for seed in 0..60 {
    machine = Machine { cores: rng.between(2, 24), noise: F64(seed % 3) / 20.0 }
    result = comparison.compare(machine, drawn_crowd(edit rng), with_second_run: true)
    for moves in [
      result.measured.moves,
      result.second_run?.moves else [],
      result.equal_split.moves,
    ] {
      checksum = crc.crc32(checksum, "{moves}")
    }
  }

  expect checksum == 163_183_985
}
