// Hosts that divide their reports, or count work in a coarse unit.
import simulation { Outcome }
import ./host { Guest, choked, guest, phase }

fn alone(guest: Guest) -> Outcome { host.run([guest])[0] }

test "jobs that are reported one at a time are measured as well as their sum is" {
  summed = guest([
    each(phase(20_000, [2ms, 3ms, 4ms]), phase(40_000, [10ms, 15ms, 20ms]), phase(1200, [500ms])),
  ])

  (whole, divided) = (alone(summed), alone(Guest { ..summed, reports: :one_by_one }))
  expect divided.finished <= whole.finished * 105 / 100
  expect divided.interruptions <= whole.interruptions and divided.profile is not none
}

test "one report for each worker does as well as one for them all" {
  summed = guest([phase(3000, [20ms])], :as_done(1us))
  expect alone(Guest { ..summed, reports: :for_each_worker }).finished
    <= alone(summed).finished * 105 / 100
}

const halves: [Duration; 3] = [250ms, 500ms, 750ms]

test "a program that counts its work in a coarse unit gets the machine" {
  (work, unit, most) = each(
    (phase(300, [1100ms, 2s, 2900ms]), 100ms, 100s),
    (phase(1200, halves), 100ms, 60s),
    (phase(1200, halves), 50ms, 60s),
  )

  outcome = alone(guest([work], :as_done(unit)))
  expect outcome.finished <= most and outcome.interruptions <= 10
}

test "a program with a coarse unit that gets slower with more cores is found out" {
  expect alone(guest([phase(120, halves, choked)], :as_done(100ms))).finished <= 75s
}
