// Hosts that divide their reports.
import simulation { Outcome }
import ./host { Guest, guest, phase }

fn alone(guest: Guest) -> Outcome { host.run([guest])[0] }

test "jobs that are reported one at a time are measured as well as their sum is" {
  summed = guest([
    each(phase(20_000, [2ms, 3ms, 4ms]), phase(40_000, [10ms, 15ms, 20ms]), phase(1200, [500ms])),
  ])

  (whole, divided) = (alone(summed), alone(Guest { ..summed, reports: :one_by_one }))
  expect divided.finished <= whole.finished * 105 / 100
  expect divided.interruptions <= whole.interruptions and divided.profile is not none
}

test "one report for each worker does as well as one for them all" {
  summed = guest([phase(3000, [20ms])], :as_done(1us))
  expect alone(Guest { ..summed, reports: :for_each_worker }).finished
    <= alone(summed).finished * 105 / 100
}
