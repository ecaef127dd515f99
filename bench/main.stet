// Times the allocator's calls on machines of several sizes, and then some large simulations.
import comparison
import corescale { Allocator, Cores }
import simulation { Machine }
import workload { Law, Phase, Program, varied_jobs }

fn law(pid: Int) -> Law {
  Law { serial: F64(pid % 10) / 40.0, crosstalk: F64(pid % 3) / 500.0 }
}

fn nanos_each(elapsed: Duration, calls: Int) -> Text {
  (elapsed.micros() * 1000 / calls).with_commas()
}

// Runs a busy machine with trials, so that the times include the moves that those cause.
fn time_calls(cores: Cores, programs: Int, ticks: Int) {
  var allocator = Allocator.new(cores), workers = List.filled(programs, 0), now = 0s
  for pid in 0..programs { allocator.admit(pid, cores, now) }
  var in_ticks = 0s, moves = 0
  for _ in 0..ticks {
    for pid in 0..programs { workers[pid] = allocator.safe_point(pid, now) }
    now += 10ms
    for pid, count in workers {
      work = workload.Scaling.law(law(pid)).speedup(count) * 1e6
      allocator.report(pid, work.to_int_clamped(0), now)
    }

    start = Clock.monotonic()
    allocator.tick(now)
    in_ticks += Clock.monotonic() - start
    moves += allocator.take_moves().size
  }

  calls = 10_000_000
  start = Clock.monotonic()
  for call in 0..calls { _ = allocator.safe_point(call % programs, now) }
  middle = Clock.monotonic()
  for call in 0..calls { allocator.report(call % programs, 1, now) }
  end = Clock.monotonic()
  Console.print(
    "{cores} cores, {programs} programs, {moves} moves: "
      + "safe_point {nanos_each(middle - start, calls)} ns, "
      + "report {nanos_each(end - middle, calls)} ns, tick {nanos_each(in_ticks, ticks)} ns"
  )
}

fn time_comparison(cores: Cores, count: Size, jobs: Size) {
  programs = List.filled_by(count, pid => Program {
    name: "p{pid}",
    phases: [Phase { jobs: varied_jobs(jobs, 20ms, u64(pid)), scaling: :law(law(pid)) }],
    arrives: pid * 5ms,
  })

  start = Clock.monotonic()
  result = comparison.compare(Machine { cores }, programs)
  Console.print(
    "{cores} cores, {count} programs of {jobs} jobs, both policies: {Clock.monotonic() - start} "
      + "(mean {result.measured.mean_turnaround()} against {result.equal_split.mean_turnaround()})"
  )
}

fn main() {
  time_calls(16, 3, 100_000)
  time_calls(256, 64, 10_000)
  time_calls(4096, 1024, 1000)
  time_comparison(16, 3, 300_000)
  time_comparison(256, 64, 20_000)
  time_comparison(4096, 1024, 2000)
  time_comparison(16, 5000, 100)
}
