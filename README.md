# corescale
A kernel's core allocator that measures how well each parallel program uses extra cores. It keeps a
small speedup table for each program, gives cores to whichever gains most, and asks programs to grow
or shrink at their own safe points. It comes with a simulated kernel, which shows the allocations
over time and compares finishing times with an equal split.

The demo runs a build, a test suite and an indexer together. Give it a number to change the cores.

    stet build demo/main.stet -o tmp/demo && tmp/demo

```text
Time from arrival to finish
          measured  equal split  change
build       3.803s       6.627s  -42.6%
tests       7.302s       6.511s  +12.1%
indexer     8.685s      24.152s  -64.0%
mean        6.597s      12.430s  -46.9%
all done    9.685s      25.152s  -61.5%

Cores over time (a full bar is all 32)
measured     0s                                                       25.152s
  build      ▅█▇▇▇▇▇▃▂▂······················································
  tests      ▂▁▁▁▁▁▁▄▅▅▇▇▇▇▇▇▇▇▄·············································
  indexer    ··▁▁▁▁▁▁▁▁▁▁▁▁▁▁▁▁▁▁▁▁▁▁▁·······································
equal split  0s                                                       25.152s
  build      ▄▄▃▃▃▃▃▃▃▃▃▃▃▃▂▃▂···············································
  tests      ▄▄▃▃▃▃▃▃▃▃▃▃▃▃▃▃▁···············································
  indexer    ··▁▃▃▃▃▃▃▃▃▃▃▃▃▃▄██████████████████████████████████████████████▇
```

## Compare your own programs
Add the package to your project with `stet add PATH/TO/THIS/FOLDER lab/corescale`.

```stet
import lab/corescale/comparison
import lab/corescale/simulation { Machine }
import lab/corescale/workload { Law, Phase, Program, varied_jobs }

fn main() {
  build = Phase { jobs: varied_jobs(2000, 20ms), scaling: :law(Law { serial: 0.01 }) }
  index = Phase { jobs: varied_jobs(1000, 5ms), scaling: :listed([1.6, 1.8, 1.5, 1.2]) }
  result = comparison.compare(Machine { cores: 16 }, [
    Program { name: "build", phases: [build] },
    Program { name: "index", phases: [index], arrives: 200ms },
  ])

  Console.print(result.times_text())
  Console.print("After 1s, the build has {result.measured.outcomes[0].cores_at(1s)} cores.")
}
```

`result.measured` and `result.equal_split` each have an outcome for every program, with its
finishing time, its allocation over time and its speedup table. Their `moves` list every change of
hands and its reason. `simulation.run` runs just one policy.

## Use the allocator in your own kernel
`import lab/corescale { Allocator, Settings }`. The allocator has no clock and no threads, so each
call takes the time since the machine started. examples/host.stet is a small, whole host.

| Call | When |
|-|-|
| `admit`, `exit` | A program starts or ends. You choose its pid. |
| `sleep`, `wake` | It stops or starts being runnable. |
| `set_limit` | The most cores that it can use has changed. |
| `report` | It has done some useful work, in any unit. Report about once a window. |
| `safe_point` | A worker is between jobs, or the program has none yet. The answer is how many workers it has from now on. |
| `tick` | The time has reached `next_tick`. |
| `take_moves` | After any of those. If a move `interrupts`, stop one of its donor's workers. |
| `status`, `speedups`, `free_cores` | To look. |

| Setting | Default | What it is |
|-|-|-|
| `margin` | 50 | How far a gain must exceed a loss, in thousandths of a program's speed on one core |
| `grace` | 50ms | How long a program has to release a worker |
| `window` | 10ms | The shortest time over which progress is measured |
| `trial_interval` | 500ms | The least time between a program's trials, or none for no trials |
| `trial_timeout` | 100ms | How long a trial may wait for a measurement, after a grace period |

## How it decides
A program starts on one core, which gives its baseline. Its table holds up to eight core counts, and
its gains are read off straight lines between them, extended to twice the largest count. So a
program that scales keeps doubling until that stops paying. Now and then a marked trial holds one
program to a quarter more cores, a quarter fewer, or just one, to keep its table true. A trial takes
workers only between jobs, and only from a program whose budget covers it. That's 5% of its time.

The aim is the highest total speedup at each moment. That usually shortens the mean time to finish,
but a program that scales poorly can finish later than under an equal split, and so can the last
one. NOTES.md has the finer rules.

## What measuring costs
With the default settings, a program whose scaling is steady finishes within about 15% of its time
with trials off, whether its jobs are short or long. bench/trials.stet measured these on 16 simulated
cores. The build has 600 s of work, scales almost perfectly, and starts an interrupted job over.

| | Default | Trials off | Equal split |
|-|-:|-:|-:|
| The build, with jobs of about 20 ms | 43.4 s | 43.2 s | 43.1 s |
| with jobs of about 0.5 s | 44.8 s | 44.4 s | 43.5 s |
| with jobs of about 2 s | 47.6 s | 48.3 s | 44.7 s |
| with jobs of about 5 s | 53.3 s | 56.0 s | 47.3 s |
| with jobs of about 20 s | 85.2 s | 96.1 s | 63.4 s |
| The 2 s build, and a test suite beside it | 51.1 s, 98.3 s | 50.6 s, 98.5 s | 78.0 s, 73.2 s |
| The 2 s build, after 18 s that don't scale | 66.5 s | 618.0 s | 62.7 s |
| Two that scale perfectly, with 20 ms and 2 s jobs | 76.2 s, 55.1 s | 42.9 s, 78.2 s | 74.8 s, 76.5 s |

The promise stops here:
- **It compares with trials off, and not with an equal split.** A program starts on one core and only
  grows between jobs, which here costs it up to two jobs' length, with trials or without.
- **A trial can change the split for good.** If a rival gains about as much from a core, or more, it
  keeps one that a trial gave it, since only the margin can move it back. One program may then finish
  much later, as in the last row. This is likelier with more programs and fewer cores.
- **The budget goes by the longest wait for a safe point so far.** If a far longer job turns up during
  a trial, the cores that were given up can stay idle until it ends. Later trials wait until that's
  paid for, but a short run may be over first.
- **Long jobs make a change slower to notice.** A program that begins to scale is tried when one of its
  jobs ends, and with no core free, one of a lender's too. Alone, that takes a few jobs' length. Beside
  others with long jobs it can take tens, above all if the lender has few cores.
- **Other settings and noisy reports can cost more.** Noise moves cores by the margin, and such a
  move interrupts a job that outlasts the grace period.

## What's proved
These hold for the ledger (kernel/ledger.stet), the only code that can move a core, whatever it's
asked to do. They say nothing of a call that panics.
- Assigned and free cores always add up to the machine's total.
- While there are no more runnable programs than cores, each has at least one. One goes without only
  while no core is free and nobody has two.
- A program loses a core only if the receiver's estimated gain exceeds its own estimated loss by
  more than the margin, or if the move brings a program on trial nearer to the count that's being
  tried. The exceptions are cores that it gives up itself, and one core for a program that has just
  become runnable when none is free.
- A worker that its program hasn't stopped keeps its core until a request's deadline, which is a
  grace period after the request. The exception is again that first core.
- Even then, it only loses the core if the receiver's estimated gain exceeds the loss by more than
  the margin. A trial is no exception, though the margin may win a core back after one.

## What's only tested
- That the estimates follow from the measurements, that a spare core goes to the highest gain, and
  that each move's record is true. A generated host checks these, and the rules above, against its
  own books (tests/rules.tests).
- That `Allocator` passes each call to the ledger correctly, and when it starts and ends trials.
- That trials cost little, and find a program that has begun to scale. Generated programs, alone and
  in pairs, are timed with trials and without (tests/trials.tests).
- That a plan is within the margin of the best split, against a search of every split.
- The simulation, the equal split, the table of times and the chart.

## Speed
bench/main.stet measured these on one core. Moving a core takes time in proportion to the logarithm
of the number of programs. A tick, an arrival, an exit, a sleep or a wake looks at every program.

| Cores | Programs | `safe_point`, with no request | `report`, within a window | `tick` | Simulating both policies |
|-:|-:|-:|-:|-:|-|
| 16 | 3 | 19 ns | 4 ns | 70 ns | 900,000 jobs in 0.2 s |
| 256 | 64 | 10 ns | 8 ns | 1 µs | 1,280,000 jobs in 0.3 s |
| 4,096 | 1,024 | 10 ns | 8 ns | 18 µs | 2,048,000 jobs in 1.2 s |
