import ./simulation { Share }
import ./workload { Law, Phase, varied_jobs }

fn program(name: Str, jobs: Size, law: Law) -> Program {
  Program { name, phases: [Phase { jobs: varied_jobs(jobs, 10ms), scaling: :law(law) }] }
}

test "a program that scales finishes sooner, and so does one that chokes on its equal share" {
  programs = [program("good", 3000, Law {}), program("choked", 800, Law { crosstalk: 0.2 })]
  result = compare(Machine { cores: 16 }, programs)
  for pid in 0..2 {
    measured = result.measured.outcomes[pid].turnaround()
    expect measured < result.equal_split.outcomes[pid].turnaround() * 3 / 4
  }
}

test "where measuring can't help, it costs little" {
  programs = [program("a", 8000, Law { serial: 0.02 }), program("b", 8000, Law { serial: 0.02 })]
  result = compare(Machine { cores: 16 }, programs)
  expect result.measured.finished() < result.equal_split.finished() * 104 / 100
}

fn one_program(finished: Duration, allocation: List<Share>) -> Run {
  Run {
    cores: 16,
    outcomes: [Outcome { name: "make", arrived: 1s, finished, allocation }],
    moves: [],
  }
}

fn sample() -> Comparison {
  Comparison {
    measured: one_program(4s, [
      Share { from: 1s, cores: 1 },
      Share { from: 2s, cores: 16 },
      Share { from: 3500ms, cores: 0 },
    ]),
    equal_split: one_program(8s, [Share { from: 1s, cores: 4 }, Share { from: 8s, cores: 0 }]),
  }
}

test "the table shows both times, and the change" {
  expect sample().times_text().lines() == [
    "          measured  equal split  change",
    "make        3.000s       7.000s  -57.1%",
    "mean        3.000s       7.000s  -57.1%",
    "all done    4.000s       8.000s  -50.0%",
  ]
}

test "the chart shows each slice's mean" {
  expect sample().chart_text(8).lines() == [
    "measured     0s8.000s",
    "  make       ·▁█▄····",
    "equal split  0s8.000s",
    "  make       ·▂▂▂▂▂▂▂",
  ]
}

test "a comparison that takes no time can still be shown" {
  instant = Program { name: "a", phases: [Phase { jobs: [0s] }] }
  result = compare(Machine { cores: 2 }, [instant].first_items(each(0, 1)))
  expect result.times_text().lines().last() == "all done    0.000s       0.000s"
  expect not result.chart_text().contains("▁")
}

test "a second run is shown between the first and the equal split" {
  lengths = [1100ms, 2s, 2900ms]
  build = Phase {
    jobs: List.filled_by(48, i => lengths[i % 3]),
    scaling: :law(Law { serial: 0.01 }),
  }

  programs = [Program { name: "build", phases: [build], redo: 1h }]
  expect compare(Machine { cores: 16 }, programs).second_run is none
  result = compare(Machine { cores: 16 }, programs, with_second_run: true)
  expect result.times_text().lines()[..2] == [
    "          first run  second run  equal split  change",
    "build       10.860s      8.682s       8.682s   +0.0%",
  ]

  expect result.chart_text(8).lines() == [
    "first run    0s10.860s",
    "  build      ▂▄████▅▂",
    "second run   0s10.860s",
    "  build      ████▆▂▁·",
    "equal split  0s10.860s",
    "  build      ████▆▂▁·",
  ]
}

test "in a second run, each program has its own profile" {
  programs = [program("choked", 800, Law { crosstalk: 0.2 }), program("good", 3000, Law {})]
  second = compare(Machine { cores: 16 }, programs, with_second_run: true).second_run
  expect second?.outcomes.map(it => Int(it.cores_at(0s))) == [1, 15]
}
