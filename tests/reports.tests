// Hosts that divide their reports, or count work in a coarse unit.
import corescale { Allocator, Speedup }
import workload { Law }
import ./host { Counts, Guest, guest }
import ./programs { around, choked, phase, two_seconds }
import ./steady { Length, PlainMix, Scales, Steady }
import ./stepped_host { scaling, with_one }

test "jobs that are reported one at a time are measured as well as their sum is" {
  summed = guest([
    each(phase(20_000, [2ms, 3ms, 4ms]), phase(40_000, [10ms, 15ms, 20ms]), phase(1200, [500ms])),
  ])

  (whole, divided) =
    (host.run_alone(summed), host.run_alone(Guest { ..summed, reports: :one_by_one }))
  expect divided.finished <= whole.finished * 105 / 100
  expect divided.interruptions <= whole.interruptions and divided.profile is not none
}

test "one report for each worker does as well as one for them all" {
  summed = guest([phase(3000, [20ms])], :as_done(1us))
  expect host.run_alone(Guest { ..summed, reports: :for_each_worker }).finished
    <= host.run_alone(summed).finished * 105 / 100
}

test "a call that's refused doesn't come between two reports" {
  var machine = with_one()
  machine.step([scaling])
  edit allocator = machine.allocator
  expect allocator.safe_point(0, 10ms) == 2
  allocator.report(0, 900, 20ms)
  if each(true, false) {
    expect allocator.safe_point(7, 20ms) fails :unknown_program(7)
  } else {
    expect allocator.tick(19_999us) fails :clock_went_back
  }

  allocator.report(0, 900, 20ms)
  expect allocator.speedups(0)?.last() == Speedup { cores: 2, speedup: 1800 }
}

test "a report that completes a trial is in the table at once, and the next call ends the trial" {
  var machine = with_one()
  machine.run(490ms, [scaling])
  expect machine.allocator.status(0)?.trial is none
  machine.step([scaling])
  edit allocator = machine.allocator
  expect allocator.status(0)?.trial == 12
  for _ in 0..16 { _ = allocator.safe_point(0, 500ms) }
  allocator.report(0, 12 * 1000, 510ms)
  expect (allocator.speedups(0) else []).has(Speedup { cores: 12, speedup: 12_000 })
  expect allocator.status(0)?.workers == 12 and allocator.status(0)?.trial == 12
  allocator.tick(510ms)
  expect allocator.status(0)?.trial is none
}

test "a program that counts its work in a coarse unit gets the machine" {
  (work, unit, most) = each(
    (phase(300, two_seconds), 100ms, 100s),
    (phase(1200, around(500ms)), 100ms, 60s),
    (phase(1200, around(500ms)), 50ms, 60s),
  )

  outcome = host.run_alone(guest([work], :as_done(unit)))
  expect outcome.finished <= most and outcome.interruptions <= 10
}

test "a program with a coarse unit that gets slower with more cores is found out" {
  expect host.run_alone(guest([phase(120, around(500ms), choked)], :as_done(100ms))).finished <= 75s
}

type UnitMs = Int where 1 <= it <= 240
type CoarseLength = Length where it is :of_8ms | :of_40ms | :of_150ms | :of_500ms | :of_2s
type CoarseScales = Scales where it is :perfectly | :fairly | :to_a_wide_peak | :backwards

// It has about 20 s of work, or 20 jobs for each core if that's more.
fn Steady.guest(self, unit: Duration) -> Guest {
  speedup = @scales.best_speedup().round().to_int_clamped(1)
  guest([@phase(max(20_000 / @length.time.ms(), 20) * speedup)], :as_done(unit))
}

// It's allowed the 15% that trials may cost, and 100 units' time to be measured as it grows.
test "whatever its unit, a program does about as well as with a fine one" (
  length: CoarseLength,
  mix: PlainMix,
  scales: CoarseScales,
  seed: u8,
  unit: UnitMs,
  has_zeros: Bool,
) {
  set_time_limit(120s)
  steady = Steady { length, mix, scales, seed }
  var coarse = steady.guest(unit * 1ms)
  if not has_zeros { coarse.reports = :without_zeros }
  outcome = host.run_alone(coarse)
  expect outcome.finished <= host.run_alone(steady.guest(1us)).finished * 115 / 100 + unit * 100ms

  // In any unit, a program that's tried past its peak may lose the job that it started there.
  if scales is :perfectly | :fairly { expect outcome.interruptions == 0 }
}

test "a coarse unit wins the cores that it gains most from, and its profile says so" {
  counts = Counts.as_done(each(10ms, 100ms))
  suite = guest([phase(10_000, [20ms], Law { serial: 0.2 })], :as_done(1us))
  outcome = host.run([guest([phase(1200, around(500ms))], counts), suite])[0]
  expect outcome.cores_at(15s) >= 14 and outcome.finished <= 50s
  expect (outcome.profile?.speedups() else []).any(it => it.speedup >= 14_000)
}

// A stalled program's table shows a second core. The first wait tells how long is usual.
test "a unit that takes longer than 25 windows is taken for a stall at first" {
  (unit, is_stall) = each((240ms, false), (260ms, true))
  var allocator = Allocator.new(16), stalls = 0
  allocator.admit(0, 1, 0s)
  _ = allocator.safe_point(0, 0s)
  allocator.report(0, 1000, 10ms)
  for tick in 1..1000 {
    now = tick * 10ms
    was_stalled = allocator.speedups(0)?.size == 2
    allocator.report(0, Int(tick > 1 and (now - 10ms).ms() % unit.ms() == 0), now)
    allocator.tick(now)
    if not was_stalled and allocator.speedups(0)?.size == 2 { stalls += 1 }
  }

  expect stalls == Int(is_stall)
}
