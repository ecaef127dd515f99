// What has been learned about one program, and which core count to try for it next.
import ./meter { Meter }
import ./speedup { Table }

// Trials test what the program's ordinary running never shows: its rate on more cores, on fewer,
// and on just one, which all of its speedups depend on.
type Probe = more | fewer | baseline

const probes: [Probe; 4] = [:more, :fewer, :more, :baseline]

pub type Study {
  pub meter: Meter,
  pub table: Table = Table.new(),
  // When the program's last trial ended, or else when it arrived.
  pub tried_at: Duration,
  next_probe: Size = 0,
}

pub fn Study.new(now: Duration) -> Study { Study { meter: Meter.new(now), tried_at: now } }

// Chooses a count other than `cores`, from 1 to `most`, or returns none if there's no other.
pub fn Study.next_trial(edit self, cores: Size, most: Size) -> Size? {
  require 1 <= cores <= most
  claim if result is some(count) { 1 <= count <= most and count != cores }

  // A smaller step would be lost in the noise.
  step = max(cores / 4, 1)
  for _ in 0..probes.size {
    count = match probes[@next_probe] {
      :more => min(cores + step, most)
      :fewer => max(cores - step, 1)
      :baseline => 1
    }

    @next_probe = (@next_probe + 1) % probes.size
    if count != cores { return count }
  }

  none
}
