// These catch any change in how cores move, in drawn crowds of programs with no floors. A checksum
// has to be taken again after a change that's meant to move cores differently, and only then.
import crc
import random

import comparison
import simulation { Machine }
import ./programs { drawn_crowd }

test "the moves of programs with no profile don't change by accident" {
  var rng = random.new(1), checksum: u32 = 0
  for seed in 0..40 {
    crowd = drawn_crowd(edit rng, most_programs: 4, most_jobs: 300)
    machine = Machine { cores: rng.between(2, 24), noise: F64(seed % 3) / 20.0 }
    checksum = crc.crc32(checksum, "{simulation.run(machine, crowd).moves}")
  }

  expect checksum == 364_971_272
}

test "the moves of a first run, a second run and an equal split don't change by accident" {
  var rng = random.new(2), checksum: u32 = 0
  for seed in 0..60 {
    machine = Machine { cores: rng.between(2, 24), noise: F64(seed % 3) / 20.0 }
    result = comparison.compare(machine, drawn_crowd(edit rng), with_second_run: true)
    for moves in [
      result.measured.moves,
      result.second_run?.moves else [],
      result.equal_split.moves,
    ] {
      checksum = crc.crc32(checksum, "{moves}")
    }
  }

  expect checksum == 163_183_985
}
