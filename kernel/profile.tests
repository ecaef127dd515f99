import random

import /corescale { Allocator, Settings }

fn of_rates(rates: [(Size, F64)], first_job: Duration? = none) -> Profile {
  Profile {
    rates: rates.map(it => Measurement { workers: it.0, rate: it.1 }),
    is_baseline_in_doubt: false,
    first_job,
  }
}

fn sample() -> Profile { of_rates([(1, 0.1), (2, 1.0 / 3.0), (16, 1e9)], 1500ms) }

test "a line reads back exactly, and is as long as any other" (
  steps: List<(u16, u32)>,
  is_baseline_in_doubt: Bool,
  micros: u32?,
) {
  var rates: List<Measurement> = [Measurement { workers: 1, rate: 0.7 }]
  for (cores, rate) in steps.first_items(capacity - 1) {
    workers = rates[rates.size - 1].workers + cores + 1
    rates.push(Measurement { workers, rate: (F64(rate) + 1.0) / 7.0 })
  }

  profile = Profile { rates, is_baseline_in_doubt, first_job: micros.map(it => Int(it) * 1us) }
  line = profile.line()
  expect line.size == 208 and line.lines().size == 1
  expect Profile.parse(line) == profile and Profile.parse("{line}\r\n") == profile
}

test "other text is refused" (text: Text) {
  expect Profile.parse(text) fails _
  expect Profile.parse(tag + text.repeat(50)) fails _
}

test "a line that's cut short anywhere is refused" {
  line = sample().line()
  for size in 0..tag.size { expect Profile.parse(line[..size]) fails :not_a_profile }
  for size in tag.size..line.size { expect Profile.parse(line[..size]) fails :cut_short }
}

test "a line with a character changed or added is refused" {
  line = sample().line()
  for at in tag.size..line.size {
    other = if line[at] == 'A' { "B" } else { "A" }
    for wrong in [other, "é", "="] {
      expect Profile.parse("{line[..at]}{wrong}{line[at + 1..]}") fails :damaged
    }
  }

  expect Profile.parse("{line}AAAA") fails :damaged
}

test "a line with the right CRC is refused if no table could have its points" {
  rates: List<(Size, F64)> = each(
    [],
    [(2, 1.0)],
    [(1, 1.0), (1, 2.0)],
    [(1, 1.0), (4, 2.0), (3, 2.0)],
    [(1, 1.0), (0, 2.0)],
    [(1, 0.0)],
    [(1, 1e-300), (2, 1e300)],
    [(1, 1.0), (2, -1.0)],
    [(1, F64.infinity())],
    [(1, 1.0), (2, 0.0 / 0.0)],
  )

  expect Profile.parse(of_rates(rates).line()) fails :damaged
}

const odd_counts: [Size; 9] = [2, 3, 4, 7, 8, 9, 1 << 31, (1 << 56) - 1, 1 << 56]
const odd_rates: [F64; 8] = [1e-30, 1e-9, 0.5, 100.0, 150.0, 800.0, 1e18, 1e30]

// Anyone can write such a line.
fn forged(edit rng: random.Rng) -> Profile {
  var rates: List<(Size, F64)> = [(1, odd_rates[rng.below(8)])]
  for cores in odd_counts {
    if rates.size < capacity and rng.below(2) == 0 { rates.push((cores, odd_rates[rng.below(8)])) }
  }

  jobs: List<Duration?> = [none, 0s, 1us, 20ms, 1h, (1 << 60) * 1us]
  profile = Profile {
    ..of_rates(rates, jobs[rng.below(6)]),
    is_baseline_in_doubt: rng.below(2) == 0,
  }

  Profile.parse(profile.line())
}

test "no profile that can be read crashes the allocator, or leaves a program without a core" (
  seed: u64,
  counts_whole_jobs: Bool,
) {
  var rng = random.new(seed), allocator = Allocator.new(8, Settings { trial_interval: 30ms })
  for pid in 0..3 { allocator.admit(pid, 8, 0s, forged(edit rng)) }
  for window in 1..150 {
    now = window * 10ms
    for pid in 0..3 {
      var workers = allocator.safe_point(pid, now)
      for _ in 1..workers { workers = allocator.safe_point(pid, now) }
      expect workers >= 1
      allocator.report(pid, if counts_whole_jobs { workers } else { rng.below(99 * workers) }, now)
    }

    allocator.tick(now)
  }

  for pid in 0..3 { expect allocator.profile(pid)?.line().size == 208 }
}
