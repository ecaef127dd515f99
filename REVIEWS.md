# Reviews

## 2027-01-09, at bcb23d8
I ran the simulation, and a host of my own that counts whole jobs or work as it's done. There were
4,000 drawn lone programs, each with a floor and without, and 1,500 drawn crowds on 1 to 64 cores with
floors, profiles, sleeps, noise and odd settings. I also tried jobs that get longer or shorter within
a run and between runs, a dip at two workers, and hangs. Nothing panicked. The demo, and the tables
for floors, profiles and trials, come out as README.md has them.

All cases have 16 cores and the default settings unless they say otherwise. `run_with`, `phase` and
`tenths` are those of tests/whole_jobs.tests.

### Bugs, worst first
**1. A floor leaves a lone program on a few cores for good, once its whole jobs get longer.**

```stet
programs: List<List<Phase>> = [[phase(49, [2ms, 4ms, 6ms]), phase(3000, [250ms, 500ms, 750ms])]]
run_with(programs, [], floor: 6)
```

- Right: it scales perfectly and is alone, so it gets the machine, and takes about the 124.1 s that it
  does with no floor. That's rule 8, and README.md says that if its jobs get longer, "it still gets
  free cores".
- Seen: 398.9 s. It has 3 cores until 91 s and then 4 to the end, with 12 free. With 12,000 long jobs
  it's 1,523.9 s against 414.4 s. A first phase of 64, 100, 121 or 144 jobs leaves it on a few cores too.
  Of 2,500 drawn programs whose jobs got longer, about 50 took over 40% longer with a floor.
- With `trial_interval: none`, `[phase(17, tenths), phase(2000, [1s, 2s, 3s])]` with a floor of 2 or 6
  stays on 2 cores, and takes 2,002.7 s. With no floor and trials still off, it takes 356.7 s.
- It can also lose the machine after it has won it back. With a floor of 2, and phases of
  `varied_jobs(400, 16ms, 56)` and `varied_jobs(3000, 1s, 56)`, it has all 16 at 93 s. From 121 s to
  233 s it has 2, though nothing has changed. It takes 376.2 s, against 256.6 s with no floor.

**2. A floor doubles the measured speedups of a program that's slower on two workers than on one, and
it wins cores above its floor from a program that gains more.**

```stet
jobs = List.filled(12_000, 20ms)
speedups = List.filled_by(15, i => 0.5 + F64(i) * 0.5)  // 0.5 on two workers, and 7.5 on 16.
dip = Phase { jobs, scaling: :listed(speedups) }
build = Phase { jobs, scaling: :law(Law { serial: 0.02 }) }
simulation.run(Machine { cores: 16 }, [
  Program { name: "dip", phases: [dip], redo: 1h, floor: 2 },
  Program { name: "build", phases: [build], redo: 1h, arrives: 5s },
])
```

- Right: about 2 cores and 14 while both run. Above its floor, each core gains the first program 500
  thousandths, and the build over 600. The ticket says that those cores "move as today", and with no
  floor the build keeps 15 and takes 20.7 s. There's no noise, slow start or change here, so none of
  README.md's limits applies.
- Seen: from 15.6 s it wins cores by trades such as `gain: 833, loss: 768`, and often has 10 to 15. The
  build takes 31.8 s, and the first program is no sooner for it (52.8 s against 52.4 s). Run alone,
  its `speedups` show 15.0 on 16 cores, against the true 7.5 that they show with no floor.

**3. A wrong profile is handed on in every run, after whole jobs get three times as long.** This needs
no floor.

```stet
var profile = run_with([[phase(1000, tenths)]], [])[0].profile
for _ in 0..10 { profile = run_with([[phase(1000, [150ms, 300ms, 450ms])]], [profile])[0].profile }
```

- Right: a speedup of about 16 on 16 cores, as a run with no profile records. README.md says that after
  a wrong profile "that run's profile is right". Its exceptions are runs of under about 100 jobs, and
  a factor within 2.4.
- Seen: 5.333 after each of the ten runs, also with 10,000 jobs in each. Beside
  `phase(3000, tenths, Law { serial: 0.05 })`, it then takes 36.6 s, against 21.6 s with a right
  profile and 30.6 s with none. That run does put the profile right.

### Known gaps that could hurt, for the owner to decide
README.md or NOTES.md names each of these, so they aren't counted as bugs. "The build" has a serial
share of 0.01, and "the suite" one of 0.2.
- **A healthy suite loses its floor as if it had stalled** (the first open question in NOTES.md). It
  has a floor of 6, and 3,000 tests of 15 ms that are counted whole, but every 30th takes 3 s. A build
  arrives at 10 s. The suite is on one core from 10.3 s to 55.8 s, has 269 tests interrupted, and takes
  269.8 s. It takes 116.4 s if it reports work as it's done. With one slow test in 100, at random, it
  went below its floor in 92 runs of 100. That's close to the case that floors were asked for.
- **A false stall interrupts jobs even on an idle machine.** With no floor, 800 whole jobs of about
  100 ms and then 16 of 30 s take 98.1 s, with 15 interrupted. An equal split takes 35.1 s.
- **Barriers wear a floor away.** In the ticket's case 1, the suite takes 76.9 s. Split into 4 phases it
  takes 86.6 s, against 140.5 s with no floor. Split into 30 it takes 133.8 s, against 156.9 s.
- **A high floor takes the machine from a program that's already running.** A suite with a floor of 16
  arrives 5 s after a build, both with 20 ms jobs. By 15 s the build is down to one core, and it takes
  226.7 s against 91.4 s. Nothing limits the floor that a program may be given.
- **A slow start wins cores for good with any floor.** A suite with a floor of 2 runs at a tenth of its
  speed for its first 20 ms. After ten minutes it still has 11 or 12 cores beside a build. With no floor,
  it's down to 2 or fewer within 100 s.
- **A hung program can keep its floor from one that would gain.** It has a floor of 16 and hangs at 4 s.
  Its serial neighbor begins to scale perfectly at 10 s. After ten minutes the hung one has 15 cores and
  the neighbor one. With no floor, it's the other way round.
- **Hung programs keep a waiting one from ever starting.** With two cores and two hung programs, a third
  has no core after ten minutes.
- **A profile hides scaling that has halved,** if jobs are counted whole. A neighbor with a serial share
  of 0.02 takes 55.4 s, against 20.9 s if the profile is thrown away.

## 2027-01-09, at 57c19c6
The review above looked at floors and profiles, so this one looked at how a host reports work. I wrote
two hosts, and tried coarse and fine units, one report for each job or worker, reports before and after
a safe point or a tick, rare reports, late ticks, and whole jobs between sleeps. That found three bugs.

These found nothing: 900 drawn lone programs on 2 to 1,024 cores against their best count, 300 drawn
crowds of up to 31 against the best split (never over 6% short), every cut and one-character ASCII change
of a profile's line, odd names and empty runs in the table and chart, and the demo on 1 to 2^56 cores.
Nothing panicked.

All cases have 16 cores and the default settings unless they say otherwise. Each bug's program runs
alone, with no floor and no profile. To see one, take `run_with` in tests/whole_jobs.tests, and replace
its `allocator.report` line with the lines that are shown.

### Bugs, worst first
**1. A program whose jobs are reported one at a time is never measured, or has hundreds of them
interrupted.**

```stet
for _ in 0..replace(edit runner.ended, 0) { allocator.report(pid, 1, now) }
```

- Right: the same as when the host adds them up. It's the same work at the same time, and README.md
  only says "Report the jobs that have ended by the next tick, and call `safe_point` once for each".
  Each program below scales perfectly, so rule 8 gives it the machine.
- Seen, with no warning:

  | | One report a tick | One report a job |
  |-|-:|-:|
  | `phase(20_000, [2ms, 3ms, 4ms])` | 4.1 s | 60.0 s, on one core, and with no profile at the end |
  | `phase(40_000, [10ms, 15ms, 20ms])` | 38.5 s | 97.6 s |
  | `phase(1200, [500ms])` | 53.5 s | 304.5 s, with 580 jobs interrupted |

  NOTES.md says that a program isn't taken to count whole jobs "if it reports work twice running with
  no job ended". But a job has ended for each of these reports, and README.md sets no such limit.

**2. A program that reports work as it's done, in a coarse unit, is kept off an idle machine and has its
jobs interrupted.** Here a unit is 100 ms of work, as for a suite whose jobs are files of about 20 tests,
and which counts the tests.

```stet
// Runner has a new field, `units: F64 = 0.0`.
runner.crew.advance(now)
runner.units += runner.crew.take_progress() / 100_000.0
allocator.report(pid, runner.units.floor().to_int_clamped(0, 1000), now)
runner.units -= runner.units.floor()
```

- Right: `Phase { jobs: varied_jobs(300, 2s) }` scales perfectly, so it gets the machine. README.md
  allows work "in any unit", and says that work as it's done "is measured soonest". It takes 43.0 s
  with a unit of 1 ms, 98.6 s if only whole jobs are counted, and 39.3 s under an equal split.
- Seen: 363.3 s, with 137 jobs interrupted, or 600.1 s with trials off. With a unit of 50 ms it's 229.6 s.
  `varied_jobs(1200, 500ms)` takes 458.0 s with 335 interrupted, against 39.0 s with a unit of 1 ms.
  The program reports at every tick, and a worker never goes for the 25 windows that make a stall. With
  a window of 500 ms it takes 43.8 s, but nothing tells a host that its unit must suit the window.

**3. Short whole jobs take a third longer if each counts for two units and not one.**

```stet
allocator.report(pid, replace(edit runner.ended, 0) * 2, now)
```

- Right: `Phase { jobs: varied_jobs(30_000, 3ms), scaling: :law(Law { crosstalk: 0.1 }) }` takes about
  the 48.8 s that it does with one unit a job, since work may be "in any unit". A host that counts each
  job's bytes or rows is in this case.
- Seen: 64.2 s, and with trials off 74.0 s against 49.6 s. With `varied_jobs(15_000, 6ms)` it takes
  65.5 s, against 52.8 s with trials off. That's 24% longer, and README.md says that such jobs "kept to
  the 15%". NOTES.md says that they aren't taken to be counted whole, but gives no cost for that.

### Known gaps that could hurt, for the owner to decide
README.md or NOTES.md names each of these, so they aren't counted as bugs.
- **A program that hangs before it starts a worker keeps its cores for good.** "Only time with a worker
  counts toward a stall", so rule 9 never applies. One that scales wakes, or is admitted with a profile,
  and never calls `safe_point`. It takes 15 cores from a running neighbor that gains 200 thousandths
  from each, and still has them after ten minutes.
- **Cores are taken from a running program to lie idle for a whole job,** since a program only grows
  between jobs. A suite has 9,000 jobs of 20 ms and a serial share of 0.2. At 5 s a build arrives with a
  right profile, 64 jobs of 60 s and a serial share of 0.01. It starts one worker and then wins 14 more
  cores, which nobody uses until 65 s. The suite takes 164.8 s, against 46.8 s if the build has no
  profile and 53.0 s under an equal split. The build takes 394.8 s, against 454.2 s and 335.4 s.
