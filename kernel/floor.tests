test "two measurements in a row lower a floor, and one brings it back, but no higher" {
  var floor = FloorState.new(6)
  for (useful_cores, held) in [(1, 6), (6, 6), (1, 6), (4, 4), (2, 4), (2, 2), (16, 6)] {
    floor.review(useful_cores)
    expect floor.held == held
  }
}
