fn trials(cores: Size, most: Size) -> List<Int?> {
  var study = Study.new(0s)
  List.filled_by(5, _ => study.next_trial(cores, most))
}

test "trials take turns, and pass over counts that aren't possible" {
  expect trials(8, 16) == [10, 6, 10, 1, 10]
  expect trials(8, 8) == [6, 1, 6, 1, 6]
  expect trials(1, 8) == [2, 2, 2, 2, 2]
  expect trials(1, 1).all(count => count is none)
}
