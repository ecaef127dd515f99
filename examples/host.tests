import system { FakeLog, FakeStdout }

test "the program that scales ends up with all but one core" {
  var stdout = FakeStdout.new()
  expect (with Console = edit stdout, Log = FakeLog.new() { main() }) == 0
  expect stdout.out.utf8_lossy() == "workers: [7, 1]\n"
}
