import simulation { Run }
import system { FakeEnv, FakeLog, FakeStdout }

fn Run.cores_at(self, time: Duration) -> List<Int> { @outcomes.map(it => it.cores_at(time)) }

test "the build gets most of the machine, and the mean time beats an equal split" {
  result = comparison.compare(Machine { cores: 32 }, programs())
  expect result.equal_split.cores_at(1500ms).sorted() == [10, 11, 11]
  expect result.measured.outcomes[0].mean_cores(500ms, 2s) > 24.0
  expect result.measured.mean_turnaround() < result.equal_split.mean_turnaround() * 85 / 100
}

test "in a second run, the build starts with most of the machine" {
  second = comparison.compare(
    Machine { cores: 32, noise: 0.02 },
    programs(),
    with_second_run: true,
  ).second_run
  expect second?.outcomes is some(outcomes) and outcomes[0].cores_at(0s) > 24
}

test "the demo prints its three parts, or refuses a bad count" {
  (arg, code) = each(("8", 0), ("0", 2), ("many", 2))
  var stdout = FakeStdout.new()
  env = FakeEnv { arguments: [arg] }
  expect (with Console = edit stdout, Log = FakeLog.new(), Env = env { main() }) == code
  text = stdout.out.utf8_lossy()
  expect ["second run", "all done", "a full bar is all 8", "indexer  1: 1.0"].all(
    it => text.contains(it)
  ) == (code == 0)
}
