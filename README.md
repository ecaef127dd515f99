# corescale
corescale decides how many of a machine's cores each parallel program should have. It's for a
machine on which a build, a test suite and an indexer would each start enough threads to fill it. It
measures how much each program gains from an extra core, gives cores to whichever gains most, and
asks programs to grow or shrink between their jobs.

You can run it in its own simulated kernel, which compares finishing times with an equal split, or
you can call the allocator from a kernel of your own. [Limits](#limits) lists everything that it's
known to do badly.

## Compare it with an equal split
Add the package to your Stet project with `stet add PATH/TO/THIS/FOLDER lab/corescale`. Then save
this as src/main.stet, and run it with `stet run src/main.stet`.

```stet
import lab/corescale/comparison
import lab/corescale/simulation { Machine }
import lab/corescale/workload { Law, Phase, Program, varied_jobs }

fn main() {
  // The build scales well. The indexer is fastest on three cores, where it has a speedup of 1.8.
  build = Phase { jobs: varied_jobs(2000, 20ms), scaling: :law(Law { serial: 0.01 }) }
  index = Phase { jobs: varied_jobs(1000, 5ms), scaling: :listed([1.6, 1.8, 1.5, 1.2]) }
  result = comparison.compare(Machine { cores: 16 }, [
    Program { name: "build", phases: [build] },
    Program { name: "index", phases: [index], arrives: 200ms },
  ])

  Console.print(result.times_text())
  Console.print("After 1s, the build has {result.measured.outcomes[0].cores_at(1s)} cores.")
}
```

It prints each program's time from its arrival to its finish.

```text
          measured  equal split  change
build       3.140s       4.813s  -34.8%
index       4.162s       4.136s   +0.6%
mean        3.651s       4.475s  -18.4%
all done    4.362s       4.813s   -9.4%

After 1s, the build has 15 cores.
```

`result.measured` and `result.equal_split` each have every program's finishing time, its cores over
time, its speedup table and its profile. Their `moves` list every core that changed hands, and why.
`result.chart_text()` draws the cores over time, and `simulation.run` runs just one policy.

A `Program` can also have a `floor` and a `profile`, which are explained below. With
`with_second_run: true`, `compare` runs the programs again with their floors and the profiles from
the first run. That's `result.second_run`, and the table's change is then the second run's.

For a larger example with a chart, run the demo from this folder. Give it a number to change the
cores.

    stet build demo/main.stet -o tmp/demo && tmp/demo

## Use the allocator in your own kernel
Import it with `import lab/corescale { Allocator, Settings }`. It has no clock and no threads, so
your kernel, the *host*, passes it the time since the machine started. It only counts cores, and the
host chooses which physical core moves. examples/host.stet is a small, whole host.

| Call | When to make it |
|-|-|
| `admit`, `exit` | A program starts or ends. You choose its pid, and may give it a profile and a floor. |
| `sleep`, `wake` | It stops or starts being runnable. |
| `set_limit` | Its *limit*, the most cores that it can use, has changed. |
| `report` | It has done some useful work, in any unit. |
| `safe_point` | A worker is between jobs, or the program has none yet. The answer is how many workers it has from now on. |
| `tick` | The time has reached `next_tick`. |
| `take_moves` | You've made any of those calls. If a move `interrupts`, stop one of its donor's workers. |
| `status`, `speedups`, `free_cores` | You want to look. |
| `profile` | The program is about to exit, and you want to keep what was learned. |

A host reports each program's work in one of two ways, and the allocator works out which.
- **It can count work as it's done,** including jobs that are partly done. This is measured soonest,
  if a window holds eight units or more. Report about once a window. A report that spans a change of
  workers is left out, and that includes a lower limit, a sleep and an interruption. So if a
  program's phases are shorter than a window, also report just before or just after each change,
  with its time.
- **It can count whole jobs.** Report the jobs that have ended by the next tick, and call
  `safe_point` once for each. Reports of zero make no difference.

Several reports of one program at one time, with no other call between them, count as one report of
their sum. So you can report each job or each worker separately, if you finish one program's before
the next's.

| Setting | Default | What it is |
|-|-|-|
| `margin` | 50 | How far a gain must exceed a loss, in thousandths of a program's speed on one core |
| `grace` | 50ms | How long a program has to release a worker |
| `window` | 10ms | The shortest time over which progress is measured |
| `trial_interval` | 500ms | The least time between a program's trials, or none for no trials |
| `trial_timeout` | 100ms | How long a trial may wait for a measurement, after five windows |

## How it decides
The allocator aims for the highest total speedup at each moment. NOTES.md has the finer rules.

**Measuring.** A program starts on one core, and its speed there is its *baseline*. Its table holds
its speedup on up to eight core counts. Its gains are read off straight lines between those,
extended to twice the largest count, so a program that scales keeps doubling until that stops
paying. A measurement takes a window on one number of workers. For whole jobs it takes a *batch* of
at least 16 jobs, and two for each worker. For a coarse unit, the batch has twice that many units.

**Trials.** Now and then a marked trial holds one program to a quarter more cores, a quarter fewer,
or just one, to keep its table true. One that has stopped gaining is also tried on twice that count,
or on four cores if that's more. A trial takes workers only between jobs, and only from a program
whose *budget* covers it, which is 5% of its running time.

**Stalls.** A program has stalled once it has run with no work reported for 25 windows, and for
twice the time of its last measurement or of its longest silence since. It then gives up as many
cores as the others have room for, down to one, until it reports work again. A program that's
asleep, stalled or at its limit has no room. A stalled program's floor only gives way to a program
that gains.

**Floors.** A floor protects the program that you're waiting for. With `admit(pid, limit, now,
floor: 6)`, a program keeps six of its cores through every trial, however much better another one
scales. A floor is one unless it's given, and may be above the program's limit or the machine's
total. It gives way after two measurements in a row show that some of its cores are no use, and
comes back with one that shows a gain from them. Meanwhile it only holds up to the count at which
the program's table is fastest, or holds just one core if the program is no faster than on one,
short of that count.

**Profiles.** A profile carries a program's table to its next run, on a machine of any size. The
program then has free and idle cores at once, and asks for busy ones by the usual margin. On 16
cores, 160 whole tests of about a second take 39.5 s the first time and 11 s the next. A profile
remembers a run until two measurements differ by over a quarter from what the same run had borne
out, so a build that ends with a serial link is remembered for its compile. It doesn't carry a
floor, and an equal split ignores both.

```stet
line = allocator.profile(pid)?.line()  // This has 208 characters, or is none if nothing is known.

// In the next run. This fails with a BadProfile if the text isn't one, is cut short or is damaged.
allocator.admit(pid, limit, now, Profile.parse(saved_line))
```

## What's proved
These hold for any calls that a host makes to an `Allocator`, with any settings, profiles and
floors. They say nothing of a call that panics. They go by the allocator's estimates of what a
program gains or loses by a core, whether it has stalled, and how much of its floor holds. **Those
estimates are only tested,** and a wrong one can leave cores free that a program could use, or move
them to one that gains less.

**Cores**
- Assigned and free cores always add up to the machine's total, and nobody has more than its limit.
- While there are no more runnable programs than cores, each has at least one. One goes without only
  while no core is free and nobody has two. Those that wait are served in order.
- Unless a program gives a core up itself, it only loses one in these three ways.
  - **The margin takes it,** because the receiver's gain exceeds the program's loss by more than the
    margin. If the core seems to slow the program, as after a stall, that loss is below zero. The
    core may then be freed though nobody gains from it.
  - **A trial takes it,** and the move brings the program on trial nearer to the count that's being
    tried.
  - **It's the first core** of a program that has just become runnable when none is free. That comes
    from a program that's above its floor if there is one, and otherwise from one that has two or
    more. Among those, a core with no worker on it goes first, and then the one whose loss is least.
- No trial takes a program below its floor. The margin only does if the program has stalled and
  another gains from the core. A first core only does if nobody is above a floor.
- A program's floor is never above the one that it was admitted with. Under an equal split, it's
  one.
- The margin only takes a core from a stalled program while another is awake and below its limit.
  The exception is a core with no worker, while the stalled program's own trial is still open.
- Apart from a first core, a program only gets one for its trial or because it gains. Then no
  program that's below its limit and not on trial would gain more. Equal gains go to the one with
  fewer cores.
- After a tick, an arrival, an exit, a sleep or a wake, no core is free that a program would gain
  from, unless a trial is open.

**Moves and calls**
- Every change of hands is recorded as a move, with its true parties, number of cores and reason.
  The moves that a host has taken add up to what `status` and `free_cores` say.
- A call fails exactly when its pid is unknown (for `admit`, known) or its time is earlier than the
  last. It then changes nothing.

**Workers**
- A program's workers change only by its own `safe_point`, `set_limit`, `sleep` or `exit`, or by a
  move that says it `interrupts`. Only `tick`, `admit` and `wake` can stop another program's worker,
  and the last two only when no core is free.
- A tick interrupts no more workers than were asked for, none before the deadline, and only for a
  move by the margin. That includes one that just frees the core. With no grace period, one tick can
  both ask and take. A trial's move never interrupts, though the margin may win a core back after
  one.
- A new request has a whole grace period, and `next_tick` is never after its deadline. After a tick,
  no request is overdue: its workers were taken, or it was withdrawn.
- A safe point costs a program one core at most. It must have been asked, or be giving cores to the
  open trial, or have started workers on cores that a trial gave it. With trials off, it must have
  been asked.

**Trials**
- There's one trial at a time, and none with trials off or under an equal split. Only a tick starts
  one, and nothing extends it.
- It ends by the first tick after five windows and a timeout. A trial of one core may add twice its
  program's longest wait for a safe point, and a look past a plateau twice some program's. One of a
  program that's measured in batches may add three times what a batch is expected to take.
- The tick that ends a trial only starts another for that program if the trial was still waiting to
  start more workers, or `trial_interval` isn't above zero. Such repeats have no limit. A trial that
  a report has completed counts as over here.
- A trial only starts if each program that's to give it cores expects to lose nothing, or would
  still have lost no more than 5% of its running time. That's the expected price, and assumes that
  the cores come back. A core that the margin was taking anyway can go to a trial without being
  priced.
- A program is charged from one safe point to the next for the cores that it's short of. Time asleep
  doesn't count as running time.

## What's only tested
- The estimates are tested to follow from the measurements. So are the guess at how a host counts
  work, the expected time of a batch, and what a program is expected to lose on fewer cores.
- The allocator is tested to act when it should. It asks for the cores that the margin calls for,
  takes them at a safe point or the deadline, dates its moves, starts trials, and stops counting a
  worker as a trial's once it may stay. Its plan is within the margin of the best split, and its
  equal split is even.
- Trials are tested for what they really cost, and to find a program that has begun to scale. One or
  two drawn programs are each held to 15% over their time with trials off. Crowds of three to five
  are only held to 5% on average.
- A program is tested to get its cores with short phases, whole jobs, coarse units of up to 240 ms,
  divided reports, other settings, a slow start, an earlier phase's table, or a gain beyond a
  plateau.
- A stalled program is tested to lose just the cores that others have room for, and to have them
  back.
- Profiles are tested for what they keep, and for being put right. A profile's line reads back
  exactly, and no text crashes the allocator.
- A floor is tested to bring no cores, to rule out trials below it, to give up cores that are no
  use, to survive one noisy report, and not to keep a lone program from free cores.
- The simulation is tested to do each job exactly once, and to print its table and its chart.

A generated host (tests/rules.tests) also checks the gains, and the proved rules apart from the
budget's, against its own books. Two checksums (tests/checksums.tests) catch a change in the moves
of programs that have no floors.

## Limits
The figures are for 16 cores and the default settings, and an interrupted job starts over. The
programs in bench/ print fuller tables for trials, floors and profiles.

### Limits of sharing
- **A program can finish later than under an equal split.** The mean time is usually shorter, but a
  program that scales poorly can lose, and so can the last one to finish. In the demo the mean is
  47% shorter, and the test suite takes 14% longer.
- **A program only grows between jobs.** With no profile it starts on one core, which can cost it up
  to two jobs' length. A build of 600 s in jobs of 20 s takes 85.2 s, against 63.4 s under an equal
  split.
- **Cores can be taken from a running program to lie idle for a whole job.** A build with a right
  profile and jobs of 60 s won 15 cores during its first job. The suite beside it took 164.8 s,
  against 46.8 s if the build had no profile. The build took 394.8 s, against 454.2 s.
- **There's no time slicing.** If there are more runnable programs than cores, the extra ones wait
  until another sleeps or exits. A hung program keeps its last core, so hung programs can keep one
  waiting for good.
- **Cores are granted one move at a time,** so an equal split of 2^56 cores runs out of memory.

### Limits of measuring
- **A table can be up to a quarter out** before it's cleared.
- **A slow start makes a program seem to scale better than it does,** and it wins cores for that. If
  it shows a speedup of over 4/3 of its cores, that's put right within about 200 jobs' length, or
  ten times that for whole jobs. A smaller error stays for over three minutes, and with long jobs it
  can stay for good. With trials off, either can.
- **Whole jobs are slow to measure.** With no profile, growing from one core to 16 takes about 30
  jobs' length. So 1,500 jobs of 100 ms take 12.6 s, against 9.5 s under an equal split, and a run
  of 300 takes over twice as long as it need. Noticing that such a program has begun to scale can
  take 200 jobs' length. Noticing that it has stopped can take longer, if a neighbor's trials keep
  breaking off its batches.
- **Whole jobs that are shorter than a window are measured worse if each counts for several units.**
  30,000 jobs of 1.5, 3 and 4.5 ms, with crosstalk of 0.1, took 60.5 s at two units each and 48.7 s
  at one.
- **Whole jobs of uneven length make a noisy count.** With lengths that were spread exponentially,
  trials cost over 15% in up to one run in six, if the program gained from only a few cores. Jobs of
  half to one and a half times their mean kept to the 15%. A batch doesn't grow for uneven jobs.
- **A few slow tests can cost a suite its cores and some jobs,** even with no stall, if it counts
  whole ones. Lone suites with one slow test in 10 to 300 can take twice as long as under an equal
  split, and now and then far longer. Of 200 suites of 6,000 tests of about 15 ms, in which one test
  in 100 took 3 s, one took 5.4 times as long, and the rest took under 1.5 times.
- **A coarse unit is slow to measure.** Growing from one core to 16 takes about 60 units' time, so
  1,200 jobs of 500 ms take 44.8 s in units of 100 ms, against 39.8 s in units of 1 ms. A change in
  scaling can take 1,000 units' time to put right.
- **Noisy reports move cores by the margin,** and that interrupts a job that outlasts the grace
  period. With reports up to 10% out, a lone program was up to 30% slower in rare runs. If an
  interruption lost little, it stayed within 7%, or within 46% with reports up to 30% out.

### Limits of trials
- **Trials cost a program whose scaling is steady up to about 15%** of its time with trials off,
  whether its jobs are short or long. Other settings can cost more.
- **A trial can change the split for good.** A rival that gains about as much from a core keeps one
  that a trial gave it, since only the margin can move it back. A trial can also show a job sooner
  that a rival gains more. In about one in ten drawn crowds of three to five programs, one took over
  15% longer, and at worst three times as long. The mean was about 3% longer.
- **Barriers make that likelier,** since a neighbor picks up the cores that a program frees at one.
  In 2 of 150 drawn pairs, the program with barriers took over 15% longer, and one beside jobs of
  seconds took 37% longer. A neighbor is never interrupted for a program whose phases are shorter
  than the grace period, so it keeps those cores until its own jobs end.
- **The budget goes by the longest wait for a safe point so far.** If a far longer job turns up
  during a trial, the cores that were given up can stay idle until it ends. Later trials wait until
  that's paid for, but a short run that ended with a 60 s job for each core took up to twice as
  long.
- **Long jobs make a change slower to notice.** A trial waits for one of the program's jobs to end,
  and with no core free, for one of a lender's too. That takes a few jobs' length alone. Beside
  others with long jobs it can take tens, above all if the lender has few cores.
- **A gain far beyond a plateau may never be found.** That's one that only begins past twice the
  count at which the table stops gaining, or past four cores. A nearer one is found within a few
  seconds if jobs are short. It can take a few hundred jobs' length if they're long, if a lender's
  are, or if they're counted whole.
- **A program with a few jobs between sleeps may not be tried on a count that needs nearly all of
  them,** since a trial's extra workers only start once a job has ended.

### Limits of stalls
- **A long job looks like a stall,** unless work is reported while it runs. On eight cores or more,
  that's when no worker ends a job for four times the usual job's length. The jobs on the cores that
  it loses are interrupted, and it takes up to two of the long ones to grow again. It can lose its
  floor that way. A suite with a floor of 6, whose every 30th test took 3 s and not 15 ms, fell to
  one core beside a build. It took 133.5 s, against 107.6 s if it reported work as it was done.
- **A unit that takes 25 windows looks like a stall.** So keep a unit under 250 ms of one core's
  work, and less if more cores slow the program. A longer wait is only allowed for once it has been
  seen, or after a measurement that took over half as long.
- **A stalled program's cores go even if the others turn out to gain nothing,** so keep their limits
  true.
- **A hung program keeps its cores until it has stalled,** and until any trial of its own ends.
- **A program that hangs before it starts a worker never stalls,** since only time with a worker
  counts. One that's admitted with a profile, or wakes, can take 15 cores from a running neighbor
  and keep them for good.
- **A hung program's floor gives up no core for a neighbor's trial.** If it leaves none for one, a
  neighbor that begins to gain later is never found out.

### Limits of floors
- **The other programs pay for a floor.** A floor of 6 cut a suite's time from 136.6 s to 76.9 s,
  and the build beside it went from 99.1 s to 110.4 s. Nothing limits the floor that a program may
  be given, and it keeps what trials bring, so a lender may not get its core back. A suite with a
  floor of 16 had 15 cores 10 s after it joined a running build, which took 226.7 s and not 91.4 s.
- **A floor doesn't bring a program up to it.** One that arrives on a busy machine only gets cores
  by the margin or a trial, and with trials off it can stay on one.
- **Barriers wear a floor away,** since cores that are given up by a sleep or a lower limit have to
  be won again. That suite of 76.9 s took 86.6 s in 4 phases, and 133.8 s in 30.
- **A newcomer's first core can come from below a floor,** and may interrupt a job.
- **A floor goes by the counts that were measured,** and no trial goes below it to find out more. A
  program that's fastest on 3 cores may keep 4, and one whose later phase gains from just 2 keeps
  them all.
- **A wrong profile can make a floor give way.** A suite with a floor of 6 was given the profile of
  a program that's fastest on 3 cores, and the margin took a core from it while it was below its
  floor. It had 6 after 5 s, and finished no later.
- **Noise can hide a small gain from a floor, or make one up.** With reports up to 10% out, a suite
  with a serial share of 0.8 lost some of its floor of 6 for a while in 8 runs of 50, and one of 0.2
  never did. A serial link now and then kept a few cores, and the build beside it took up to 52 s
  and not 46 s. A point on fewer cores may be one fluke, which is only found out by going back to
  it. A batch has to be faster by a sixteenth to show a gain.
- **Whole jobs that get longer look like harm,** so the floor may give way, and on a busy machine
  only trials win its cores back. With trials off, a program whose table shows neither a gain nor
  more harm than the margin stays on the cores that it has, with a floor or without. A floor caused
  that in one drawn run in 250, and prevented it as often.
- **A program is never tried on one core while its floor holds more,** so even a floor of 2 can keep
  a wrong baseline for good. After a slow start, or if its whole jobs get shorter, it may keep its
  floor or win more cores for seeming to scale too well. If they get longer, it may lose those above
  its floor to a program that gains less.

### Limits of profiles
- **A wrong profile costs about as much as the same change within a run.** A program that more cores
  only slow was given the profile of one that scales. With 48 jobs of 2 s it took 140.2 s, against
  97.4 s with none. With 160 whole jobs of a second it took 301 s, against 163 s. The run's own
  profile is usually right, but not in the next four cases, so throw a profile away if you know that
  its program has changed.
- **With trials off, a profile that promises too few cores is never found out.** One that promises
  too many is, but the program keeps any that slow it by less than the margin, unless another gains.
- **A run that's too short to be measured twice hands a wrong profile on.** That's under about 100
  whole jobs.
- **Whole jobs twice as long look just like scaling half as well.** A first batch within a factor of
  2.4 of the profile is put down to the jobs' length, so the program keeps its cores and its
  profile. If it was the scaling that changed, only trials find that, and they may not in any run. A
  program that fell from perfect to half of that kept cores from a neighbor that then took three
  times as long.
- **Whole jobs three times as long leave a wrong profile, run after run.** A lone program that
  scales perfectly then records a speedup of 5.3 on 16 cores. Beside a neighbor it took 36.6 s with
  that profile, against 21.6 s with a right one and 30.6 s with none, though that run did put the
  profile right.
- **Work that's reported as it's done has to be in the same unit in each run,** such as time on one
  core. A unit that shrinks with the jobs, or a faster machine, looks like a change in scaling until
  the baseline is measured again.
- **A program that begins with a serial phase is remembered for that,** and has to find its later
  scaling by a trial in every run. A first phase that's too short to be measured on more cores, or a
  change that's gradual, is mixed in with what follows.
- **Noise is remembered too.** It can look like the first change, and so keep a point that was a
  fluke. With whole jobs of half to one and a half times their mean, which grew or shrank with each
  run, about one profile in 200 was over a quarter out after 16 runs.
- **A hang before a run's first measurement is remembered as a long job,** so the next run is that
  much slower to be found stalled.
- **With a profile and whole jobs, a move's gain can differ from what `speedups` gives.** One was 31
  against 41.

## Speed
bench/main.stet measured these on one core. Moving a core takes time in proportion to the logarithm
of the number of programs. A tick, an arrival, an exit, a sleep or a wake looks at every program. A
report is only read at the next call, so a tick's time includes reading the last one.

| Cores | Programs | `safe_point`, with no request | `report`, within a window | `tick` | Simulating both policies |
|-:|-:|-:|-:|-:|-|
| 16 | 3 | 7 ns | 11 ns | 160 ns | 900,000 jobs in 0.2 s |
| 256 | 64 | 12 ns | 13 ns | 1.5 µs | 1,280,000 jobs in 0.4 s |
| 4,096 | 1,024 | 12 ns | 14 ns | 27 µs | 2,048,000 jobs in 1.4 s |

## Working on it
Run `stet test` as you work, and `stet prove` when a change is done.

| Where | What's there |
|-|-|
| corescale.stet, rules.stet | The calls that a host makes, their claims, and the words that those use |
| allocator/ | What those calls do: reading reports, planning moves, and starting and ending trials |
| kernel/ledger.stet | The only code that moves a core, and the claims about every move |
| kernel/subject.stet | One program's schedule of trials, its planned share, its loans and its budget |
| kernel/study.stet, kernel/gauge.stet | How reports become measurements, a speedup table and a profile |
| simulation.stet, comparison.stet, workload.stet | The simulated kernel and its programs |
| tests/ | Whole runs, by subject. Their helpers are in programs, steady, host and stepped_host. |
