# corescale
A kernel's core allocator that measures how well each parallel program uses extra cores. It keeps a
small speedup table for each program, gives cores to whichever gains most, and asks programs to grow
or shrink at their own safe points. It comes with a simulated kernel, which shows the allocations
over time and compares finishing times with an equal split.

The demo runs a build, a test suite and an indexer together, and then again with the profiles from
that run. Give it a number to change the cores.

    stet build demo/main.stet -o tmp/demo && tmp/demo

```text
Time from arrival to finish
          first run  second run  equal split  change
build        3.784s      3.617s       6.627s  -45.4%
tests        7.443s      7.422s       6.511s  +14.0%
indexer      8.695s      8.614s      24.152s  -64.3%
mean         6.641s      6.551s      12.430s  -47.3%
all done     9.695s      9.614s      25.152s  -61.8%

Cores over time (a full bar is all 32)
first run    0s                                                       25.152s
  build      ▅▇▇▇▇▇▇▆▅▂······················································
  tests      ▂▁▁▁▁▁▁▂▃▅▇▇▇▇▇▇▇▇▆·············································
  indexer    ··▁▁▁▁▁▁▁▁▁▁▁▁▁▁▁▁▁▁▁▁▁▁▁·······································
second run   0s                                                       25.152s
  build      ██▇▇▇▇▆▄▃▁······················································
  tests      ▁▁▁▁▁▁▁▃▄▇▇▇▇▇▇▇▇▇▆·············································
  indexer    ··▁▁▁▁▁▁▁▁▁▁▁▁▁▁▁▁▁▁▁▁▁▁▁·······································
equal split  0s                                                       25.152s
  build      ▄▄▃▃▃▃▃▃▃▃▃▃▃▃▂▃▂···············································
  tests      ▄▄▃▃▃▃▃▃▃▃▃▃▃▃▃▃▁···············································
  indexer    ··▁▃▃▃▃▃▃▃▃▃▃▃▃▃▄██████████████████████████████████████████████▇
```

## Compare your own programs
Add the package to your project with `stet add PATH/TO/THIS/FOLDER lab/corescale`.

```stet
import lab/corescale/comparison
import lab/corescale/simulation { Machine }
import lab/corescale/workload { Law, Phase, Program, varied_jobs }

fn main() {
  build = Phase { jobs: varied_jobs(2000, 20ms), scaling: :law(Law { serial: 0.01 }) }
  index = Phase { jobs: varied_jobs(1000, 5ms), scaling: :listed([1.6, 1.8, 1.5, 1.2]) }
  result = comparison.compare(Machine { cores: 16 }, [
    Program { name: "build", phases: [build] },
    Program { name: "index", phases: [index], arrives: 200ms },
  ])

  Console.print(result.times_text())
  Console.print("After 1s, the build has {result.measured.outcomes[0].cores_at(1s)} cores.")
}
```

`result.measured` and `result.equal_split` each have an outcome for every program, with its
finishing time, its allocation over time, its speedup table and its profile. Their `moves` list every
change of hands and its reason. `simulation.run` runs just one policy.

A `Program` can be given a `profile` and a `floor`. With `with_second_run: true`, `compare` also runs each program
with its profile from the first run, and the same floor. That's `result.second_run`, and the table's
change is then the second run's, against the equal split.

## Use the allocator in your own kernel
`import lab/corescale { Allocator, Settings }`. The allocator has no clock and no threads, so each
call takes the time since the machine started. examples/host.stet is a small, whole host.

| Call | When |
|-|-|
| `admit`, `exit` | A program starts or ends. You choose its pid, and may give it a profile and a floor. |
| `profile` | Any time before it exits, to keep for its next run. |
| `sleep`, `wake` | It stops or starts being runnable. |
| `set_limit` | The most cores that it can use has changed. |
| `report` | It has done some useful work, in any unit. See below. |
| `safe_point` | A worker is between jobs, or the program has none yet. The answer is how many workers it has from now on. |
| `tick` | The time has reached `next_tick`. |
| `take_moves` | After any of those. If a move `interrupts`, stop one of its donor's workers. |
| `status`, `speedups`, `free_cores` | To look. |

A host reports each program's work in one of two ways, and the allocator works out which.
- **Work as it's done,** including jobs that are partly done. This is measured soonest, if a window
  holds eight units or more. A coarser unit works too, and needs no other setting. Report about
  once a window. If a program's phases are shorter than that, also report whenever its workers change,
  just before or just after and with the same time, since a report that spans a change is left out.
  That includes a lower limit, a sleep and an interruption.
- **Whole jobs.** Report the jobs that have ended by the next tick, and call `safe_point` once for each.
  Reports of zero make no difference.

Several reports of one program at one time, with no other call between them, count as one report of their
sum. So you can report each job or each worker separately, if you finish one program's before the next's.

**A program has stalled once it has run for 25 windows with no work reported, and for twice as long as
it usually takes.** That's the time of its last measurement, or of its longest silence since. It keeps
its cores and its jobs while it's alone, or while the others are all asleep, stalled or at their limits.
Otherwise it gives up as many as they have room for, down to one, until it reports work again. It keeps
those of its floor that nobody gains from.

| Setting | Default | What it is |
|-|-|-|
| `margin` | 50 | How far a gain must exceed a loss, in thousandths of a program's speed on one core |
| `grace` | 50ms | How long a program has to release a worker |
| `window` | 10ms | The shortest time over which progress is measured |
| `trial_interval` | 500ms | The least time between a program's trials, or none for no trials |
| `trial_timeout` | 100ms | How long a trial may wait for a measurement, after five windows |

## How it decides
Without a profile, a program starts on one core, which gives its baseline. Its table holds up to eight
core counts, and its gains are read off straight lines between them, extended to twice the largest
count. So a program that scales keeps doubling until that stops paying. Now and then a marked trial
holds one program to a quarter more cores, a quarter fewer, or just one, to keep its table true. One
that has stopped gaining is also tried on twice that count, or on four cores if that's more. A trial
takes workers only between jobs, and only from a program whose budget covers it. That's 5% of its
time.

A measurement takes a window on one number of workers, which short phases add up to between them. For
a program that counts whole jobs, it takes a batch of at least 16 jobs, and two for each worker. With
a coarse unit, it takes twice that many units.

The aim is the highest total speedup at each moment. That usually shortens the mean time to finish,
but a program that scales poorly can finish later than under an equal split, and so can the last
one. A floor protects the one that you're waiting for. NOTES.md has the finer rules.

## Floors
A program keeps as many of its cores as its floor, however much better another one scales, and through
every trial, so long as it gains from them at all. Those above its floor move as usual. A floor is one
unless it's given, and may be above the program's limit or the machine's total. An equal split ignores
it, and a profile doesn't carry it.

```stet
allocator.admit(pid, limit, now, floor: 6)

// In a simulation.
Program { name: "tests", phases: [tests], floor: 6 }
```

**The other programs pay for a floor.** bench/floors.stet measured these on 16
cores. The first time is that of the program with the floor. The suite has a serial share of 0.2 and
the build one of 0.01, and an interrupted job starts over.

| | No floor | Floor of 6 | Floor of 16 | Equal split |
|-|-:|-:|-:|-:|
| A suite, and a build 20 s later | 136.6 s, 99.1 s | 76.9 s, 110.4 s | 64.1 s, 126.8 s | 70.7 s, 111.1 s |
| The suite, 20 s after the build | 118.6 s, 96.8 s | 81.2 s, 120.2 s | 65.8 s, 141.7 s | 74.1 s, 121.9 s |
| A serial program, and a build | 60.4 s, 46.0 s | 60.4 s, 46.0 s | 60.4 s, 46.0 s | 60.0 s, 70.9 s |
| Alone, and fastest on 3 cores | 32.2 s | 33.3 s | 33.3 s | 93.6 s |
| Alone, and fastest on 1 core | 60.7 s | 60.7 s | 60.7 s | 149.9 s |

**A floor gives way after two measurements in a row show that some of its cores are no use.** It then
only holds up to the count at which the program's table is fastest. If the program is no faster than on
one core, short of that count, it holds just one. The other cores move as if there were no floor, and
one measurement that shows a gain from them brings the floor back. The promise stops here:
- **It goes by the counts that were measured,** and no trial goes below a floor to find out more. A
  program that's fastest on 3 cores may keep 4. One whose later phase gains from just 2 keeps its floor.
- **Noise can hide a small gain, or make one up.** With reports that were up to 10% out, a suite with a
  serial share of 0.2 kept its floor of 6 in each of 50 runs, and one of 0.8 lost some for a while in 8.
  A serial link now and then kept a few cores, and the build beside it took up to 52 s and not 46 s. A
  point on fewer cores may itself be one fluke, which is only found out by going back to it. A batch has
  to be faster by a sixteenth to show a gain.
- **Whole jobs that get longer look like harm.** The floor may then give way, and a program on a busy
  machine has to win its cores back by trials. With trials off, one whose table shows neither a gain nor
  more harm than the margin stays on the cores that it has. That happens with no floor too, but not always
  in the same runs. In drawn runs a floor made it happen in one in 250, and prevented it as often.
- **A floor doesn't bring a program up to it.** One that arrives on a busy machine only gets cores by
  the margin or a trial. So does one that has given them up by sleeping or lowering its limit, as it
  may at each barrier. With trials off, it can stay on one core.
- **Every runnable program still gets a core.** If none is free and nobody is above its floor, a
  newcomer's first core comes from below a floor, and may interrupt a job.
- **A stalled program's floor gives way to a program that gains,** by the usual margin and grace
  period. A long job that's counted whole can look like a stall. If a hung program's floor leaves no
  core for a neighbor's trial, it isn't found out when that neighbor begins to gain.
- **A program is never tried on one core while its floor holds more,** so its baseline is only measured
  again if it comes to run on one anyway. After a slow start, or if its whole jobs get shorter, it may
  seem to scale too well for good, and keep its floor or win more cores for that. If they get longer, it
  may lose those above its floor to a program that gains less.

## Profiles
A profile carries a program's speedup table to its next run, on a machine of any size. Its gains are
read off that as it's admitted, so it has free and idle cores at once, and asks for busy ones by the
usual margin. An equal split ignores it. Alone on 16 cores, 160 tests of about a second, counted whole,
take 39.5 s the first time and 11 s the next, as under an equal split.

```stet
line = allocator.profile(pid)?.line()  // Just before it exits. It's none if nothing is known.

// In its next run. This fails with a BadProfile if the text isn't one, is cut short or is damaged.
allocator.admit(pid, limit, now, Profile.parse(saved_line))
```

A line always has 208 characters. `Profile.speedups` shows what it says.

**A run is remembered up to the first time that it's seen to change.** That's when two measurements
differ by over a quarter from what the same run had borne out. Finding that the given profile is wrong
isn't a change, and nor is a window with no work. What wasn't contradicted is kept. So a build that ends
with a serial link is remembered for its compile. The rule's limit is that one that begins with a serial
phase is remembered for that, and has to find its compile by a trial in every run. A first phase that's
too short to be measured on more cores, or a change that's gradual, is mixed in with what follows.

A profile also has how long the first jobs of a program that counts whole ones took. Until its first
batch, such a program has stalled after four times that, with an allowance for the cores that it
starts on. A hang before a run's first measurement can't be told from a long job, so it makes the next
run that much slower to be found stalled.

**A wrong profile costs about as much as the same change within a run,** and that run's profile is
right. bench/profiles.stet measured these on 16 cores. Each program scales perfectly or is choked, and
was given the other one's profile. An interrupted job starts over.

| | No profile | Right | Wrong | Changed within a run | Trials off: none | Trials off: wrong |
|-|-:|-:|-:|-:|-:|-:|
| Choked, 1,000 jobs of 20 ms | 20.2 s | 20.2 s | 21.5 s | 21.6 s | 20.0 s | 49.9 s |
| Choked, 300 jobs of 2 s | 608.8 s | 608.8 s | 723.8 s | 727.6 s | 600.0 s | 1,492.0 s |
| Choked, 48 jobs of 2 s | 97.4 s | 97.4 s | 140.2 s | 140.7 s | 96.0 s | 227.9 s |
| Scaling, 1,000 jobs of 20 ms | 1.3 s | 1.3 s | 1.8 s | 1.8 s | 1.3 s | 20.0 s |
| Scaling, 300 jobs of 2 s | 41.9 s | 39.4 s | 42.9 s | 42.3 s | 42.7 s | 600.0 s |
| Scaling, 48 jobs of 2 s | 10.0 s | 7.8 s | 11.1 s | 10.0 s | 11.1 s | 96.0 s |

Counted whole, 160 choked jobs of a second take 301 s with the wrong profile, against 163 s with none.
160 that scale take 47.5 s, against 39.5 s. The promise stops here:
- **With trials off,** a profile that promises too few cores is never found out. One that promises too
  many is, but the program keeps any that slow it by less than the margin, unless another gains.
- **A run that's too short to be measured twice hands a wrong profile on.** Counted whole, that's under
  about 100 jobs on 16 cores. Such a program needs its profile thrown away when it changes.
- **Counted whole, jobs twice as long look just like scaling half as well.** A first batch within a
  factor of 2.4 of the profile is put down to the jobs' length, so the program keeps its cores and its
  profile. If it was the scaling that changed, only trials find that, and they may not in any run. A
  program that fell from perfect to half of that kept cores from a neighbor that then took three times
  as long. Throw a program's profile away if you know that its scaling has changed.
- **Work that's reported as it's done has to be in the same unit in each run,** such as time on one
  core. A unit that shrinks with the jobs, or a faster machine, looks like a change in scaling until
  the baseline is measured again.
- **Noise is remembered too.** It can look like the first change, and so keep a point that was a fluke.
  With whole jobs of half to one and a half times their mean, which grew or shrank with each run,
  about one profile in 200 was over a quarter out after 16 runs.

## What measuring costs
With the default settings, a program whose scaling is steady finishes within about 15% of its time
with trials off, whether its jobs are short or long. bench/trials.stet measured these on 16 simulated
cores. The build has 600 s of work, scales almost perfectly, and starts an interrupted job over.

| | Default | Trials off | Equal split |
|-|-:|-:|-:|
| The build, with jobs of about 20 ms | 43.4 s | 43.2 s | 43.1 s |
| with jobs of about 0.5 s | 44.8 s | 44.4 s | 43.5 s |
| with jobs of about 2 s | 47.6 s | 48.3 s | 44.7 s |
| with jobs of about 5 s | 53.3 s | 56.0 s | 47.3 s |
| with jobs of about 20 s | 85.2 s | 96.1 s | 63.4 s |
| The 2 s build, and a test suite beside it | 51.1 s, 98.3 s | 50.6 s, 98.5 s | 78.0 s, 73.2 s |
| The 2 s build, after 18 s that don't scale | 65.4 s | 618.0 s | 62.7 s |
| Two that scale perfectly, with 20 ms and 2 s jobs | 76.2 s, 55.1 s | 42.9 s, 78.2 s | 74.8 s, 76.5 s |

The promise stops here:
- **It compares with trials off, and not with an equal split.** With no profile, a program starts on one
  core and only grows between jobs, which here costs it up to two jobs' length, with trials or without.
- **A trial can change the split for good.** If a rival gains about as much from a core, or more, it
  keeps one that a trial gave it, since only the margin can move it back. One program may then finish
  much later, as in the last row. A trial can also show a job sooner that a rival gains more, and the
  rival then wins its cores that much sooner. In about one in ten drawn crowds of three to five
  programs, one took over 15% longer, and at worst three times as long. The mean was about 3% longer.
- **Barriers make that likelier.** A neighbor picks up the cores that a program frees at a barrier, and
  trials change how many it takes. In 2 of 150 drawn pairs, the program with barriers took over 15%
  longer. Beside a neighbor with jobs of seconds, one took 37% longer. A request doesn't outlast a
  barrier, so a neighbor is never interrupted for a program whose phases are shorter than the grace
  period, and keeps those cores until its own jobs end.
- **The budget goes by the longest wait for a safe point so far.** If a far longer job turns up during
  a trial, the cores that were given up can stay idle until it ends. Later trials wait until that's
  paid for, but a short run may be over first. One that ended with a 60 s job for each core took up
  to twice as long.
- **Long jobs make a change slower to notice.** A program that begins to scale is tried when one of its
  jobs ends, and with no core free, one of a lender's too. Alone, that takes a few jobs' length. Beside
  others with long jobs it can take tens, above all if the lender has few cores.
- **A floor keeps what a trial brings, if its program gains from it,** so a lender may not get its core
  back. See Floors, above.
- **Other settings and noisy reports can cost more.** Noise moves cores by the margin, and such a
  move interrupts a job that outlasts the grace period. With reports that were up to 10% out, that
  made a lone program up to 30% slower in rare runs. If an interruption loses little, it stayed
  within 7%, though with reports that were up to 30% out it took up to 46% longer.
  Counts of whole jobs are noisy too, if the jobs differ in length. Jobs of half to one and a half
  times their mean kept to the 15%. With lengths that were spread exponentially, up to one run in six
  went over it, if the program gained from only a few cores. A batch doesn't grow for such jobs.

## What measuring misses
- **A long job looks like a stall,** unless work is reported while it runs. That's if all of a program's
  workers go for twice its last measurement's time without ending one. On eight cores or more, that's
  four times its usual job, and never under 25 windows. It then loses the cores that others have room
  for below their limits, even if they turn out to gain nothing, so keep limits true. The jobs on those
  cores are interrupted, and it takes up to two of the long ones to grow again. In the other direction,
  a program that hangs keeps its cores for that long, and until any trial of its own ends.
- **A few slow jobs make a count of whole ones noisy,** even if they cause no stall, and that can cost
  a program cores and some jobs. Lone suites with one slow test in 10 to 300 took up to twice as long as
  under an equal split.
- **Whole jobs are slow to measure.** With no profile, growing from one core to 16 takes about 30
  jobs' length. So 1,500 jobs of 100 ms take 12.6 s, against 9.5 s under an equal split, and a run of
  300 takes over twice as long as it need. Noticing that such a program has begun to scale can take
  200 jobs' length. Noticing that it has stopped can take longer if a neighbor's trials keep changing its
  cores, since that breaks off its batches.
- **So is a coarse unit.** Growing from one core to 16 takes about 60 units' time. So in units of 100 ms
  of work, 1,200 jobs of 500 ms take 44.8 s, against 39.8 s in units of 1 ms. A change in scaling can take
  1,000 units' time to put right.
- **A unit that takes 25 windows looks like a stall.** That's 250 ms by default, so keep a unit under that
  much of one core's work, and less if more cores slow the program. A longer wait is only allowed for
  once it has been seen, or after a measurement that took over half as long.
- **A gain far beyond a plateau.** A gain that only begins past twice the count at which the table shows
  the program stop gaining, or past four cores, may never be found. A nearer one is found within a few
  seconds if jobs are short. It can take a few hundred jobs' length if they're long, if a lender's
  are, or if they're counted whole.
- **A few jobs between sleeps.** A program that sleeps before each phase starts it with its usual cores,
  and a trial's extra workers only start once a job has ended. So it may not be tried on a count that
  needs nearly all of a phase's jobs.
- **A slow start.** The first measurement is the baseline, so a program that starts slowly seems to
  scale better than it does, and wins cores for that. If it shows a speedup of over 4/3 of its cores,
  that's put right within about 200 jobs' length, or ten times that if it counts whole jobs. A
  smaller error isn't waited for. It stays for over three minutes, and with long jobs it can stay for
  good. With trials off, either can.
- **A small change.** A table can be up to a quarter out before it's cleared.

## What's proved
These hold for any calls that a host makes to an `Allocator`, with any settings, profiles and floors.
They say nothing of a call that panics. The claims are in corescale.stet and kernel/, and rules.stet in
each place has their terms.

**The rules go by the allocator's estimates, which aren't proved to be right.** What a program gains or
loses by a core, and whether it has stalled, are only tested. So a wrong estimate can leave cores free
that a program could use, or move them to one that gains less. A program that's only in a long job can
be taken to have stalled.

**Cores**
- Assigned and free cores always add up to the machine's total, and nobody has more than its limit.
- While there are no more runnable programs than cores, each has at least one. One goes without only
  while no core is free and nobody has two. Those that wait are served in order.
- Unless a program gives a core up itself, it only loses one in these three ways.
  - **By the margin.** The receiver's gain exceeds the program's loss by more than the margin. If the
    core seems to slow the program, as after a stall, that loss is below zero. The core may then be
    freed though nobody gains from it.
  - **For a trial.** The move brings a program on trial nearer to the count that's being tried.
  - **As a first core,** for a program that has just become runnable when none is free. That comes from
    a program that's above its floor if there is one, and otherwise from one that has two or more. Among
    those, a core with no worker on it goes first, and then the one whose loss is least.
- No trial takes a program below its floor. The margin only does if the program is taken to have
  stalled and another gains from the core. A first core only does if nobody is above a floor.
- In those rules, a floor leaves out any cores that its program is taken to gain nothing from. Telling
  which those are is only tested.
- The margin only takes a core from a program that's taken to have stalled while another is awake and
  below its limit. The exception is a core with no worker, while its own trial is still open.
- A program's floor is never above the one that it was admitted with. Under an equal split, every floor is one core.
- Apart from a first core, a program only gets one for its trial or because it gains. Then no
  program that's below its limit and not on trial would gain more. Equal gains go to the one with
  fewer cores.
- After a tick, an arrival, an exit, a sleep or a wake, no core is free that a program would gain
  from, unless a trial is open.

**Moves and calls**
- Every change of hands is recorded as a move, with its true parties, number of cores and reason.
  Its time is only tested. The moves that a host has taken add up to what `status` and `free_cores`
  say.
- A call fails exactly when its pid is unknown (for `admit`, known) or its time is earlier than the
  last. It then changes nothing.

**Workers**
- A program's workers change only by its own `safe_point`, `set_limit`, `sleep` or `exit`, or by a
  move that says it `interrupts`. Only `tick`, `admit` and `wake` can stop another program's worker,
  and the last two only when no core is free.
- A tick interrupts no more workers than were asked for, none before the deadline, and only for a
  move by the margin. That includes one that just frees the core. With no grace period, one tick can
  both ask and take. A trial's move never interrupts, though the margin may win a core back after one.
- A new request has a whole grace period, and `next_tick` is never after its deadline. After a tick,
  no request is overdue: its workers were taken, or it was withdrawn.
- A safe point costs a program one core at most. It must have been asked, or be giving cores to the
  open trial, or have started workers on cores that a trial gave it. With trials off, it must have
  been asked.

**Trials**
- There's one at a time, and none with trials off or under an equal split. Only a tick starts one, and
  nothing extends it.
- It ends by the first tick after five windows and a timeout. A trial of one core may add twice its
  program's longest wait for a safe point, and a look past a plateau twice some program's. One of a
  program that's measured in batches may add three times what one is expected to take. Working that
  out, and telling which programs count whole jobs or have a coarse unit, is only tested.
- The tick that ends a trial only starts another for that program if the trial was still waiting to
  start more workers, or `trial_interval` isn't above zero. Such repeats have no limit. A trial that
  a report has completed counts as over here, though `status` shows it until the next call.
- A trial only starts if each program that's to give it cores expects to lose nothing, or would still
  have lost no more than 5% of its running time. That's the expected price, and not what the trial then
  costs. It assumes that the cores come back, but the margin or another's floor may keep them. A core
  that the margin was taking from a program anyway can go to a trial without being priced.
- A program is charged from one safe point to the next for the cores that it's short of. Time asleep
  doesn't count as running time.

## What's only tested
- That the estimates follow from the measurements, and what a program is expected to lose on fewer
  cores.
- That the allocator acts when it should: that it asks for the cores that the margin calls for, takes
  them at a safe point or the deadline, and starts trials. And that a worker stops counting as a
  trial's once the plan lets it stay.
- That a plan is within the margin of the best split, against a search of every split.
- What trials really cost, and that they find a program that has begun to scale (tests/trials.tests).
  Drawn programs arrive late, sleep and report with noise. One or two are each held to the 15%, within
  the limits above. Crowds of three to five are only held to 5% on average.
- That programs get their cores with other windows, grace periods and timeouts (tests/trials.tests),
  that an earlier phase's table doesn't keep cores (tests/history.tests), and that a baseline that's
  in doubt is measured again (tests/baseline.tests).
- That a program gets its cores if its phases are short (tests/phases.tests), if it counts whole jobs
  (tests/whole_jobs.tests), or if its gain lies beyond a plateau (tests/plateaus.tests), and what trials
  cost each of those.
- That a program that stalls loses just the cores that others have room for (tests/stalls.tests), and
  has them back afterward (tests/whole_jobs.tests).
- What a profile keeps, that a program's first gains are read off it, that a wrong one is put right,
  and that with none, the moves are as they were before there were profiles (tests/profiles.tests,
  tests/whole_jobs.tests). That its line reads back exactly, and that no text crashes the allocator
  (kernel/profile.tests).
- That a floor brings no cores, that a program isn't put on a trial below its floor, that cores are
  asked for and borrowed from those above theirs, and that with no floor, the moves are as they were
  before there were any (tests/floors.tests). That a stalled program's floor does give way, and that an
  old baseline doesn't keep a program on its floor (tests/whole_jobs.tests).
- That a floor gives up the cores that are no use, keeps those of a small gain through one noisy report,
  and doesn't keep a lone program from free cores (tests/useless_floors.tests).
- That dividing a report changes nothing (tests/rules.tests), and that a lone program does about as well
  in any unit of up to 240 ms of work as in a fine one (tests/reports.tests).
- That the equal split is even.
- The simulation, including that it does each job exactly once, the table of times and the chart.

A generated host also checks the gains, and the proved rules apart from the budget's, against its own
books (tests/rules.tests). It makes bad calls too, and runs with frequent trials, rare ones, none, and
the equal split, with profiles and floors and without. It times each trial, and allows a program that
may need batches three of the longest batches that the host's own calls could have made.

## Speed
bench/main.stet measured these on one core. Moving a core takes time in proportion to the logarithm
of the number of programs. A tick, an arrival, an exit, a sleep or a wake looks at every program. A
report is only read at the next call, so a tick's time includes reading the last one.

| Cores | Programs | `safe_point`, with no request | `report`, within a window | `tick` | Simulating both policies |
|-:|-:|-:|-:|-:|-|
| 16 | 3 | 7 ns | 11 ns | 160 ns | 900,000 jobs in 0.2 s |
| 256 | 64 | 12 ns | 13 ns | 1.5 µs | 1,280,000 jobs in 0.4 s |
| 4,096 | 1,024 | 12 ns | 14 ns | 27 µs | 2,048,000 jobs in 1.4 s |
