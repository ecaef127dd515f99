# corescale
A kernel's core allocator that measures how well each parallel program uses extra cores. It keeps a
small speedup table for each program, gives cores to whichever gains most, and asks programs to grow
or shrink at their own safe points. It comes with a simulated kernel, which shows the allocations
over time and compares finishing times with an equal split.

The demo runs a build, a test suite and an indexer together. Give it a number to change the cores.

    stet build demo/main.stet -o tmp/demo && tmp/demo

```text
Time from arrival to finish
          measured  equal split  change
build       3.854s       6.627s  -41.8%
tests       7.442s       6.511s  +14.3%
indexer     8.736s      24.152s  -63.8%
mean        6.677s      12.430s  -46.3%
all done    9.736s      25.152s  -61.3%

Cores over time (a full bar is all 32)
measured     0s                                                       25.152s
  build      ▅█▇▇▇▇▆▆▃▂······················································
  tests      ▂▁▁▁▁▁▁▂▅▅▇▇▇▇▇▇▇▇▆·············································
  indexer    ··▁▁▁▁▁▁▁▁▁▁▁▁▁▁▁▁▁▁▁▁▁▁▁·······································
equal split  0s                                                       25.152s
  build      ▄▄▃▃▃▃▃▃▃▃▃▃▃▃▂▃▂···············································
  tests      ▄▄▃▃▃▃▃▃▃▃▃▃▃▃▃▃▁···············································
  indexer    ··▁▃▃▃▃▃▃▃▃▃▃▃▃▃▄██████████████████████████████████████████████▇
```

## Compare your own programs
Add the package to your project with `stet add PATH/TO/THIS/FOLDER lab/corescale`.

```stet
import lab/corescale/comparison
import lab/corescale/simulation { Machine }
import lab/corescale/workload { Law, Phase, Program, varied_jobs }

fn main() {
  build = Phase { jobs: varied_jobs(2000, 20ms), scaling: :law(Law { serial: 0.01 }) }
  index = Phase { jobs: varied_jobs(1000, 5ms), scaling: :listed([1.6, 1.8, 1.5, 1.2]) }
  result = comparison.compare(Machine { cores: 16 }, [
    Program { name: "build", phases: [build] },
    Program { name: "index", phases: [index], arrives: 200ms },
  ])

  Console.print(result.times_text())
  Console.print("After 1s, the build has {result.measured.outcomes[0].cores_at(1s)} cores.")
}
```

`result.measured` and `result.equal_split` each have an outcome for every program, with its
finishing time, its allocation over time and its speedup table. Their `moves` list every change of
hands and its reason. `simulation.run` runs just one policy.

## Use the allocator in your own kernel
`import lab/corescale { Allocator, Settings }`. The allocator has no clock and no threads, so each
call takes the time since the machine started. examples/host.stet is a small, whole host.

| Call | When |
|-|-|
| `admit`, `exit` | A program starts or ends. You choose its pid. |
| `sleep`, `wake` | It stops or starts being runnable. |
| `set_limit` | The most cores that it can use has changed. |
| `report` | It has done some useful work, in any unit. Report about once a window. |
| `safe_point` | A worker is between jobs, or the program has none yet. The answer is how many workers it has from now on. |
| `tick` | The time has reached `next_tick`. |
| `take_moves` | After any of those. If a move `interrupts`, stop one of its donor's workers. |
| `status`, `speedups`, `free_cores` | To look. |

| Setting | Default | What it is |
|-|-|-|
| `margin` | 50 | How far a gain must exceed a loss, in thousandths of a program's speed on one core |
| `grace` | 50ms | How long a program has to release a worker |
| `window` | 10ms | The shortest time over which progress is measured |
| `trial_interval` | 500ms | The time between a program's trials, or none for no trials |
| `trial_timeout` | 100ms | How long a trial may wait for a measurement, after a grace period |

## How it decides
A program starts on one core, which gives its baseline. Its table holds up to eight core counts, and
its gains are read off straight lines between them, extended to twice the largest count. So a
program that scales keeps doubling until that stops paying. Now and then a marked trial holds one
program to a quarter more cores, a quarter fewer, or just one, to keep its table true.

The aim is the highest total speedup at each moment. That usually shortens the mean time to finish,
but a program that scales poorly can finish later than under an equal split, and so can the last
one. Measuring has a cost too, and jobs much longer than the grace period raise it. NOTES.md has the
finer rules.

## What's proved
These hold for the ledger (kernel/ledger.stet), the only code that can move a core, whatever it's
asked to do. They say nothing of a call that panics.
- Assigned and free cores always add up to the machine's total.
- While there are no more runnable programs than cores, each has at least one. One goes without only
  while no core is free and nobody has two.
- A program loses a core only if the receiver's estimated gain exceeds its own estimated loss by
  more than the margin, or if the move brings a program on trial nearer to the count that's being
  tried. The exceptions are cores that it gives up itself, and one core for a program that has just
  become runnable when none is free.
- A worker that its program hasn't stopped keeps its core until a request's deadline, which is a
  grace period after the request. The exception is again that first core.

## What's only tested
- That the estimates follow from the measurements, that a spare core goes to the highest gain, and
  that each move's record is true. A generated host checks these, and the rules above, against its
  own books (tests/rules.tests).
- That `Allocator` passes each call to the ledger correctly, and when it starts and ends trials.
- That a plan is within the margin of the best split, against a search of every split.
- The simulation, the equal split, the table of times and the chart.

## Speed
bench/main.stet measured these on one core. Moving a core takes time in proportion to the logarithm
of the number of programs. A tick, an arrival, an exit, a sleep or a wake looks at every program.

| Cores | Programs | `safe_point`, with no request | `report`, within a window | `tick` | Simulating both policies |
|-:|-:|-:|-:|-:|-|
| 16 | 3 | 2 ns | 5 ns | 80 ns | 900,000 jobs in 0.2 s |
| 256 | 64 | 5 ns | 9 ns | 2 µs | 1,280,000 jobs in 0.4 s |
| 4,096 | 1,024 | 5 ns | 9 ns | 28 µs | 2,048,000 jobs in 1.3 s |
