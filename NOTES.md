# Notes

## Open questions about the spec
- **A program arrives, and no core is free. Does it wait for the margin, or for a grace period?**
  The spec says that it keeps a core, and also that cores move only by the margin and after a grace
  period. All three can't hold. We put the core first: going from no core to one counts as a gain
  that beats any margin, and the donor gets no grace period for that one core. Such a move is marked
  `first_core`.
- **Does the margin apply to a free core?** It has no donor, so we say no: it goes to whichever
  program gains most, if that gain is above zero.
- **What is "an equal split"?** We take the strongest reading, so that the comparison is fair: the
  cores are split again whenever a program comes or goes, and what one can't use goes to the others.

## Rules that must always hold
1. No core is lost or counted twice: assigned and free cores add up to the machine's total.
2. While there are enough cores, my runnable program has at least one.
3. Outside a marked trial, a core is taken from my program only if the receiver's estimated gain exceeds
   my loss by more than the margin (or the receiver had no core at all).
4. My worker isn't stopped in the middle of a job until I was asked and the grace period has passed
   (or another program had no core at all).
5. A spare core goes to the program that gains most from it.
6. In a simulation every job gets done, and the allocations that I'm shown are those that ran.

## Other rules
- The margin must be beaten, not just met, and is checked when the core changes hands. If the move
  has stopped being worth it by then, the request is withdrawn.
- A core goes back to the pool unasked only if it slows its program by more than the margin, or in a
  trial of fewer cores. A core that nobody gains from stays free.
- Equal gains go to the program with fewer cores, and equal losses fall on the one with more.
- A first core is a free one if there is one, then one with no worker on it, and then the one whose
  loss is least.
- With more runnable programs than cores, the extra ones wait in the order that they became
  runnable, until a program sleeps or exits. There's no time slicing.
- A core that has no worker yet can be moved at once, with no grace period.
- A pending request can shrink but not grow. More workers are asked for once it's settled.
- One program is on trial at a time. Afterward, its cores stay put until the margin moves them.
- Two measurements in a row that differ from the table by over a quarter clear the table, apart from
  its baseline. If it's the baseline that differs, that goes too. A table outlasts a sleep.
- The allocator counts cores. Choosing which physical core moves is the host's job.
- In a simulation, the interrupted job is the one with the most left to do, and a program's limit is
  the number of jobs left in its phase.
