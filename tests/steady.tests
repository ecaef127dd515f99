// Phases whose scaling doesn't change, for tests to draw. A test draws from just the rows that suit
// it, by a type such as `CountedLength`.
import workload { Law, Phase, Scaling, varied_jobs }
import ./programs { around, choked, phase, serial }

// How long a job takes. A `where` on a Duration wouldn't do, since only its least value is drawn.
pub table Length | time: Duration {
  of_50us        | 50us
  of_300us       | 300us
  of_2ms         | 2ms
  of_4ms         | 4ms
  of_8ms         | 8ms
  of_10ms        | 10ms
  of_15ms        | 15ms
  of_20ms        | 20ms
  of_30ms        | 30ms
  of_40ms        | 40ms
  of_60ms        | 60ms
  of_100ms       | 100ms
  of_150ms       | 150ms
  of_200ms       | 200ms
  of_300ms       | 300ms
  of_500ms       | 500ms
  of_700ms       | 700ms
  of_2s          | 2s
  of_3s          | 3s
  of_6s          | 6s
}

// Those with no peak come first, from best to worst.
pub table Scales   | law: Law {
  perfectly        | Law {}
  well             | Law { serial: 0.02 }
  fairly           | Law { serial: 0.2 }
  poorly           | Law { serial: 0.3 }
  not_at_all       | serial
  to_a_wide_peak   | Law { serial: 0.1, crosstalk: 0.01 }
  to_a_narrow_peak | Law { crosstalk: 0.1 }
  to_a_low_peak    | Law { serial: 0.2, crosstalk: 0.08 }
  backwards        | choked
}

pub fn Scales.best_speedup(self, cores: Int = 16) -> F64 {
  List.filled_by(cores, i => Scaling.law(@law).speedup(i + 1)).max() else 1.0
}

// Equal jobs end together, so that safe points are rare. A straggler takes as long as a whole
// program, and doesn't show in the safe points of the short jobs around it.
pub type Mix = equal | in_turn | varied | uneven | stragglers

// No job is far from the mean.
pub type PlainMix = Mix where it is :equal | :in_turn | :varied

// What's drawn for a program that counts whole jobs.
pub const counted_lengths: List<Length> = [:of_4ms, :of_15ms, :of_100ms, :of_700ms]
pub type CountedLength = Length where counted_lengths.has(it)

pub const counted_scales: List<Scales> = [:perfectly, :poorly, :to_a_wide_peak, :backwards]
pub type CountedScales = Scales where counted_scales.has(it)

// The seed is for varied jobs.
pub data Steady { length: Length, mix: Mix, scales: Scales, seed: u8 = 0 }

pub fn Steady.phase(self, jobs: Size, cores: Int = 16) -> Phase {
  time = @length.time
  lengths: List<Duration> = match @mix {
    :equal => [time]
    :in_turn => around(time)
    :varied => varied_jobs(jobs, time, @seed)
    :uneven => [time * 55 / 100, time, time * 145 / 100]
    :stragglers =>
      List.filled_by(jobs / 2, i => if i == cores { time * (jobs / cores) / 3 } else { time })
  }

  phase(jobs, lengths, @scales.law)
}
