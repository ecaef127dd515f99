# Notes

## Rules that must always hold
1. No core is lost or counted twice: assigned and free cores add up to the machine's total.
2. While there are enough cores, my runnable program has at least one, whatever the others' floors.
3. Outside a marked trial, a core is taken from my program only if the receiver's estimated gain exceeds
   my loss by more than the margin (or the receiver had no core at all).
4. My worker isn't stopped in the middle of a job until I was asked and the grace period has passed
   (or another program had no core at all). A trial never stops one. If I'm asked for a core for
   another program's gain, I do lose it after the grace period.
5. A spare core goes to the program that gains most from it.
6. In a simulation every job gets done, and the allocations that I'm shown are those that ran.
7. Trying other core counts costs my program only a small share of its time, however long its jobs are.
   That stops where programs compete for the same cores: in about one crowd in ten, one of them loses
   over 15%. It also stops at noisy reports and other settings. README.md gives each limit.
8. If my program scales, or begins to, it gets the cores that it can use, whatever its own floor. That's
   so even if its phases are short, it can only count whole jobs, its reports are divided or their unit
   is coarse. It leaves out those that another's floor keeps. README.md gives its limits.
9. A program that gains nothing from its cores, or that has stalled, doesn't keep them from one that
   gains, whatever its floor. README.md gives its limits.
10. With a right profile, my program starts on the cores that it can use, without waiting to be measured
    again. That too leaves out those that another's floor keeps.
11. A profile is only a first guess. What's measured overrules it, and it never wins a core that the
    same measured gain wouldn't. That stops at a first batch of whole jobs that's near enough to the
    profile, which is put down to the jobs' length. README.md gives that limit.
12. My program isn't taken below its floor because another program scales better, or by any trial. Only
    rules 2 and 9 take it below, unless it sleeps, exits, lowers its limit or is slowed by those cores. It
    keeps those that it gains a little from, and one noisy measurement doesn't cost it its floor. README.md
    says where measurements can't tell these apart.
13. My jobs aren't interrupted for a stall while no other program could use their cores.

## Other rules
- A program's first core needs no margin and no grace period. Such a move is marked `first_core`.
- A free core needs only a gain above zero. A program on trial gets only those that bring it to its
  count, whatever it would gain from more.
- The equal split is redone whenever a program comes or goes, and what one can't use goes to the others.
- The margin must be beaten, not just met, and is checked when the core changes hands. If the move
  has stopped being worth it by then, the request is withdrawn.
- A core goes back to the pool unasked only if it's above its program's floor, and either slows the
  program by more than the margin or is given up in a trial of fewer cores. A core that nobody gains
  from stays free.
- Equal gains go to the program with fewer cores, and equal losses fall on the one with more.
- A first core is a free one if there is one, then one that's above its program's floor, and only then
  one that a floor keeps. Of either kind, one with no worker on it comes first, and then the one whose
  loss is least.
- A stalled program's floor gives way to a program that gains. Its cores count as losing it nothing, so
  they're asked for if another's gain beats the margin, and never go to the pool or to a trial. So a
  hung program's floor gives up no core for a neighbor's trial.
- Another program could use a stalled one's cores if it's awake, below its limit and not stalled itself,
  even if it's not yet known to gain. Only as many are freed as those have room for, less any that are
  free already.
- With more runnable programs than cores, the extra ones wait in the order that they became
  runnable, until a program sleeps or exits. There's no time slicing.
- A core that has no worker yet can be moved at once, with no grace period.
- A pending request can shrink but not grow. More workers are asked for once it's settled.
- One program is on trial at a time, and not while the margin calls for its cores to change.
- A request doesn't outlast a barrier. A lower limit withdraws any that was made for the program, since
  keeping it would kill jobs for a program that can't use the cores at that moment.
- A trial's cores stay where it leaves them, since only the margin moves a core outside a trial. That's
  so even if the program that gave them gains about as much from them.
- A trial that would take its program below its floor is of the floor instead. If the program has no
  more than that, or the trial is of one core, it misses its turn.
- A trial makes no request. It takes free cores, idle ones, and workers at their safe points.
- A trial of more cores steps from the count at which the program stops gaining, if it's past that.
  If it runs out of time while waiting for a safe point, it's repeated after any other that's due.
- A floor that has given way, as README.md describes, counts as the lower one in all of these rules.
  Measurements on one core, and those that the table sets aside, neither lower it nor bring it back.
  If it comes back during a trial below it, that trial ends.
- A program has stopped gaining if its next core would add no more than 50 thousandths. Every other
  trial of more then goes to twice that count, or four, as far as its limit, the machine and the
  others' floors allow. It has to have run, since the last such trial, for 20 times as long as the added
  workers may stay.
- If such a trial needs loans, it has twice the longest wait for a safe point longer, of its program or
  any with a core to spare. Unless lenders can afford all of its cores for that long, it's a step.
  It ends early if the program's limit falls below its count, once it's measured at that limit.
- A newcomer ends a trial that has more than the usual time left, unless it's of one core.
- A sleep ends a trial, and it's repeated when the program wakes, until it has had a trial's length of
  running time. A trial may try any count up to the program's highest limit since its last.
- A trial ends if a program wakes or has more jobs again, and the trial would keep it from the cores
  that it had, apart from those that it agreed to lend.
- A program gives cores to a trial, its own or another's, only if 5% of its running time covers what
  trials have cost it and what this one is expected to. Otherwise its own trial is skipped, and
  another's goes without. Only those who lose least lend.
- A worker that a trial added and the margin wants back stops at the next safe point. It's only asked
  for after twice the program's longest wait for a safe point, or at once if that leaves the program
  one core. The program's next trial is put off by 20 times the time that the worker cost it.
- A trial of one core is priced as if a 10-second job were running, so it's rare. That's unless the
  baseline is in doubt, because the table was cleared or shows a speedup of over 4/3 of the cores.
- A baseline that isn't in doubt isn't waited for. Its trial ends after the usual time, even if the
  program's other workers haven't stopped by then.
- While a baseline is in doubt, half of what the program's budget earns is saved for that trial, which
  stays due if the program has cores that it hasn't started workers on. A program with a floor above
  one never has that trial, and saves nothing.
- `take_moves` and the calls that only look don't come between reports. Until another call does, `speedups`
  and `profile` go by the sum so far, and `status` still shows a trial that the sum will end. A sum that
  wouldn't fit in one report counts as two.
- Stretches on one number of workers that are each shorter than a window are added up until they make
  one. A measurement starts the totals for smaller numbers again.
- A program is measured in batches once a job ends and it reports work after a window with none, or no
  more than a unit a job, or once a window has work but under eight units. It's taken to count whole jobs
  until it reports work twice running with no job ended.
- It goes back to windows if that second report has eight units or more. So it does if a batch shows
  eight units a window, and either jobs that are partly done, or jobs of a window or less and more than a
  unit each.
- A batch has at least 16 jobs, two for each worker, and eight windows. Two units stand for a job, unless
  the program counts whole ones and has no more than three to a unit. A batch goes on through a barrier,
  a sleep or a loan to a trial, and counts the workers that ran.
- A batch is no larger if its jobs vary widely, since that would slow every such program's start.
- With batches, a program's trials are four batches' time further apart, and may last three batches
  longer. Its lenders are priced for that.
- A window with no work is never a measurement, and a batch on several workers begins again after a
  stall.
- A stalled program has no trials, and `speedups` shows it doing no work on two cores. It has its table
  back as soon as it reports work. Only time with a worker counts toward a stall, and no more than a
  window for each tick.
- Two measurements in a row, or in a row on one count, that differ from the table by over a quarter
  clear the table, apart from its baseline. If it's the baseline that differs, that goes too. A table
  outlasts a sleep. A full one forgets its oldest point, but not its baseline or its fastest.
- On the count that's planned for a program, a measurement also differs from the table if it's over a
  quarter below the line between two points on either side. On any other count, that's just a dip.
- A program with a profile has no trials until it has been measured in this run. Its first trial
  doesn't wait the four batches.
- For a program that counts whole jobs, a first batch is put down to the jobs' length, and not to a
  change in scaling, if it's within a factor of 2.4 of the profile or shows a speedup of over 4/3 of the
  cores. The profile is scaled to fit it. Scaling by over a quarter puts the baseline in doubt, and is
  undone if another count does over a third better than it then should.
- The next profile keeps the shape of one that was scaled, unless a batch is over a quarter from it. It
  never takes a batch that ends as the jobs run out.
- Of the counts that a program passes as it runs out of jobs, a profile only takes powers of two, and
  only if it has room.
- A profile carries any doubt about its baseline, but no budget for trials.
- An equal split hands back the profile that it was given, unchanged.
- The allocator counts cores. Choosing which physical core moves is the host's job.
- In a simulation, the interrupted job is the one with the most left to do, and a program's limit is
  the number of jobs left in its phase.
