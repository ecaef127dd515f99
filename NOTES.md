# Notes

## Open questions about the spec
- **A program arrives, and no core is free. Does it wait for the margin, or for a grace period?**
  The spec says that it keeps a core, and also that cores move only by the margin and after a grace
  period. All three can't hold. We put the core first: going from no core to one counts as a gain
  that beats any margin, and the donor gets no grace period for that one core. Such a move is marked
  `first_core`.
- **Does the margin apply to a free core?** It has no donor, so we say no: it goes to whichever
  program gains most, if that gain is above zero.
- **What is "an equal split"?** We take the strongest reading, so that the comparison is fair: the
  cores are split again whenever a program comes or goes, and what one can't use goes to the others.

## Rules that must always hold
1. No core is lost or counted twice: assigned and free cores add up to the machine's total.
2. While there are enough cores, my runnable program has at least one.
3. Outside a marked trial, my program loses a core only if the receiver's estimated gain exceeds my
   loss by more than the margin (or the receiver had no core at all).
4. My worker isn't stopped in the middle of a job until I was asked and the grace period has passed
   (or another program had no core at all).
5. A spare core goes to the program that gains most from it.
6. In a simulation every job gets done, and the allocations that I'm shown are those that ran.
