test "a program earns a twentieth of the time that it runs, and nothing while it sleeps" {
  var budget = Budget.new()
  budget.run(0.0, 5s)
  expect budget.covers(0.5, 1s, 15s) and not budget.covers(0.5, 1s, 14s)
  budget.stop(15s)
  budget.run(0.0, 1h)
  expect budget.covers(0.5, 1s, 1h) and not budget.covers(0.5, 1001ms, 1h)
  expect budget.wait(1h) == 10s and budget.wait(1h + 11s) == 11s
}

test "being short of cores is charged until the next safe point" {
  var budget = Budget.new()
  budget.run(0.25, 0s)
  budget.run(0.0, 4s)
  expect not budget.covers(0.25, 0s, 19s) and budget.covers(0.25, 0s, 20s)
  expect time_to_repay(0.25, 4s) == 20s
}

test "what costs nothing is covered, even in debt" {
  var budget = Budget.new()
  budget.run(0.5, 0s)
  expect budget.covers(0.0, 1h, 1s)
}
