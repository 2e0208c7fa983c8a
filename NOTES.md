# Notes

## Open questions about the spec
None.

## Rules that must always hold
1. I'm never told to hold a tolerance that my machines can't hold.
2. A purchased part keeps exactly the tolerance that its supplier gives.
3. A plan that I'm given meets my target yield, and costs what the report says.
4. If a plan is called cheapest, no other choice of processes meets the target for less.
5. I'm told that the target is out of reach only when no choice of processes reaches it, and then
   I'm told which dimension is most responsible, if any part varies.
6. The floor is never more than Chebyshev's inequality gives, and I'm never shown a bell-curve yield
   that's below it.
7. The plan is for the stack in my file, and the report shows that plan.
8. A crash in Python, or a yield from it that's too high or too low, gets me an error and never a report.
9. I'm never told to machine a dimension to ±0.
10. No yield that I'm shown treats a machined dimension, or a part that's sold with a tolerance, as if
    it didn't vary.
11. A file whose sigmas are all possible is never refused for them.

## Other rules that a user would notice
- A machine holds three sigmas, or its `tightest` if that's wider.
- The bell-curve yield is the one that has to meet the target. The floor doesn't steer the plan.
- The floor is plain Chebyshev, by the nearer limit, even if the gap is off center.
- When the average gap misses the clearance, the report says by how much to move it, and names the
  largest source of spread. If no part varies, it names none, since nothing in the file says which
  nominal is wrong.
- Yields are rounded down to five places, and misfits per million are rounded up. A gap that's exactly
  on a limit fits.
- A plan meets the target if its printed yield does. That comes from a float, so the true yield can be
  short by about 1 assembly in 10^16.
- A bell-curve yield prints as 100% once its misfits are too few for a float, at about 1 in 10^16.
- A target of 50% or less is refused, which also catches 0.9973 written for 99.73.
- An unknown field, a repeated name or a number with too many places is refused, and never ignored or
  rounded. Names count as the same if they differ only in spaces at their ends, the kind of space,
  invisible characters or how an accent was typed. Case matters, so D and d are different.
- An impossible sigma gets one line on standard error, which names its process or dimension in double
  quotes and says what would be accepted. For a purchased part, that includes leaving the sigma out.
- If several sigmas are impossible, the first such process is named, or else the first such dimension.
  That comes before a repeated name or a fault in `costs`, and after a field that can't be read.
- In a band of 0.000001, no sigma can be given, since half the band needs seven places. With none, the
  part is taken to have a sigma of 0.000001, which errs toward a lower yield.
- If dimensions tie for the largest spread, the first one listed is named.
- When the target is out of reach, the table shows every dimension at its tightest, and the report
  says what change of nominal would center the gap. Nominal sizes are never changed for you.
