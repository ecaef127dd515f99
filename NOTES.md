# Notes

## Rules that must always hold
1. No core is lost or counted twice: assigned and free cores add up to the machine's total.
2. While there are enough cores, my runnable program has at least one, whatever the others' floors.
3. Outside a marked trial, a core is taken from my program only if the receiver's estimated gain
   exceeds my loss by more than the margin (or the receiver had no core at all).
4. My worker isn't stopped in the middle of a job until I was asked and the grace period has passed
   (or another program had no core at all). A trial never stops one. If I'm asked for a core for
   another program's gain, I do lose it after the grace period.
5. A spare core goes to the program that gains most from it.
6. In a simulation every job gets done, and the allocations that I'm shown are those that ran.
7. Trying other core counts costs my program only a small share of its time, however long its jobs
   are. README.md gives this rule's limits, under "Limits".
8. If my program scales, or begins to, it gets the cores that it can use, whatever its own floor.
   That's so even if its phases are short, it can only count whole jobs, its reports are divided or
   their unit is coarse. It leaves out those that another's floor keeps. README.md gives this rule's
   limits.
9. A program that gains nothing from its cores, or that has stalled, doesn't keep them from one that
   gains, whatever its floor. README.md gives this rule's limits.
10. With a right profile, my program starts on the cores that it can use, without waiting to be
    measured again. That too leaves out those that another's floor keeps.
11. A profile is only a first guess. What's measured overrules it, and it never wins a core that the
    same measured gain wouldn't. README.md gives this rule's limits.
12. My program isn't taken below its floor because another program scales better, or by any trial.
    Only rules 2 and 9 take it below, unless it sleeps, exits, lowers its limit or is slowed by
    those cores. It keeps those that it gains a little from, and one noisy measurement doesn't cost
    it its floor. README.md says where measurements can't tell these apart.
13. My jobs aren't interrupted for a stall while no other program could use their cores.

## Other rules
These are the ones that neither SPEC.md nor README.md gives.

### Moves
- A first core, and any core with no worker, moves with no grace period. Equal losses fall on the
  program with more cores. A core that nobody gains from stays free.
- A request can shrink but not grow, and more workers are asked for once it's settled. It's
  withdrawn if the move no longer beats the margin when the core is to change hands, or if the
  program that it was made for lowers its limit, as at a barrier.
- The equal split is redone whenever a program comes or goes, and what one can't use goes to the
  others. It hands back the profile that it was given, unchanged.

### Reports and measurements
- A refused call, `take_moves` and the calls that only look don't come between two reports. Until
  another call does, `speedups` and `profile` go by the sum so far, and `status` still shows a trial
  that the sum will end. A sum that wouldn't fit in one report counts as two.
- A window with no work is never a measurement. Stretches on one number of workers that are each
  shorter than a window add up to one, and a measurement starts the totals for smaller numbers
  again.
- A program is measured in batches once a job ends and it reports work after a window with none, or
  no more than a unit a job, or once a window has work but under eight units. It's taken to count
  whole jobs until it reports work twice running with no job ended. It goes back to windows if that
  second report has eight units or more. So it does if a batch shows eight units a window, and
  either jobs that are partly done, or jobs of a window or less and more than a unit each.
- A batch lasts at least eight windows, and goes by units if there are over three jobs to a unit. It
  goes on through a barrier, a sleep or a loan to a trial, and counts the workers that ran. On
  several workers, it begins again after a stall.
- Two measurements in a row, or in a row on one count, that differ from the table by over a quarter
  clear it, apart from its baseline. If it's the baseline that differs, that goes too. On the count
  that's planned for the program, a measurement also differs if it's over a quarter below the line
  between two points on either side.
- A table outlasts a sleep. A full one forgets its oldest point, but not its baseline or its
  fastest.

### Trials
- A program isn't tried until it has been measured in this run, nor while it's stalled or the margin
  calls for its cores to change. With batches, its trials are four batches' time further apart,
  apart from the first after a profile.
- A trial makes no request. It takes free cores, idle ones, and workers at their safe points, and
  its program gets only those that bring it to its count. Only those who lose least lend, and
  they're priced for the borrower's batches too. A program that can't afford its own trial misses
  its turn, and one whose lenders can't afford it goes without their cores.
- A trial of more cores steps from the count at which the program stops gaining, if it's past that,
  and may try any count up to the program's highest limit since its last.
- Every other trial of more looks past a plateau, if the next core would add no more than 50
  thousandths. It goes as far as the limit, the machine and the others' floors allow, and is just a
  step unless lenders can afford all of its cores. It waits for those by the longest wait for a safe
  point of its program or any with a core to spare. The program has to have run, since its last such
  trial, for 20 times as long as the added workers may stay.
- A trial of one core is priced as if a 10-second job were running, and doesn't wait beyond the
  usual time for the other workers to stop. Neither is so while the baseline is in doubt, because
  the table was cleared or shows a speedup of over 4/3 of the cores. Half of what the budget earns
  is then saved for that trial, which stays due if the program has cores that it hasn't started
  workers on.
- A trial of more that runs out of time while it waits for a safe point is repeated, after any other
  that's due. One that a sleep ends is repeated when the program wakes, until it has had a trial's
  length of running time.
- A trial ends early if it would keep a program that wakes, or has more jobs again, from the cores
  that it had and didn't agree to lend. A newcomer ends one that has more than the usual time left,
  unless it's of one core. A look past a plateau ends once it's measured at a limit that has fallen
  below its count.
- A worker that a trial added and the margin wants back stops at the next safe point. It's only
  asked for after twice the program's longest wait for a safe point, or at once if that leaves the
  program one core. The program's next trial is put off by 20 times the time that the worker cost
  it.

### Stalls
- A tick counts for no more than a window toward a stall. With a profile of whole jobs, and until
  its first batch, a program stalls after four times as long as its first jobs took, with an
  allowance for the cores that it starts on.
- While a program is stalled, `speedups` shows it doing no work on two cores, and it has its table
  back as soon as it reports work. The room that others have for its cores is less any that are free
  already. Those of its floor count as losing it nothing, so another's gain has to beat the margin
  by itself.

### Floors
- A floor that has given way counts as the lower one in every rule. Measurements on one core, and
  those that the table sets aside, neither lower it nor bring it back.
- A trial that would go below a floor is of the floor instead. The program misses its turn if it has
  no more than that, or if the trial is of one core, for which it then saves nothing. A floor that
  comes back ends a trial below it.

### Profiles
- A profile keeps what its run didn't contradict, and any doubt about its baseline, but no budget.
  Finding that the given profile is wrong doesn't count as a change in the run.
- A first batch of whole jobs is also put down to the jobs' length if it shows a speedup of over 4/3
  of the cores. The profile is scaled to fit such a batch. Scaling by over a quarter puts the
  baseline in doubt, and is undone if another count does over a third better than it then should.
  The next profile keeps the shape of one that was scaled, unless a batch is over a quarter from it.
- As a program runs out of jobs, its profile takes no batch. Of the counts that it passes, the
  profile only takes powers of two, and only if it has room.

### The simulation
- The job that's interrupted is the one with the most left to do, and a program's limit is the
  number of jobs left in its phase.
