# Notes

## Open questions about the spec
None.

## Rules that must always hold
1. I'm never told to hold a tolerance that my machines can't hold.
2. A purchased part keeps exactly the tolerance that its supplier gives.
3. A plan that I'm given meets my target yield, and costs what the report says.
4. If a plan is called cheapest, no other choice of processes meets the target for less.
5. I'm told that the target is out of reach only when no choice of processes reaches it, and then
   I'm told which dimension is most responsible, if any part varies.
6. The floor is never more than Chebyshev's inequality gives, and I'm never shown a bell-curve yield
   that's below it.
7. The plan is for the stack in my file, and the report shows that plan.
8. A crash in Python, or a yield from it that's too high or too low, gets me an error and never a report.
9. I'm never told to machine a dimension to ±0.
10. No yield that I'm shown treats a machined dimension, or a part that's sold with a tolerance, as if
    it didn't vary.
11. A file whose sigmas are all possible is never refused for them.

Those hold for a file with `gaps` too, gap by gap, and so do these:

12. A plan gives each dimension one process, and with those processes every gap meets its own target.
13. If it's called cheapest, no choice of processes meets every target for less.
14. The yields for all gaps at once never promise more than the gaps' own yields guarantee, however
    their misfits overlap.

For a `drawing_step`, in a file of either kind:

15. With a step, every tolerance that I'm told to machine to is a whole number of steps.
16. A step never changes the processes, the costs, the yields, the verdict or the exit code.
17. A file with no step gets its tolerances unrounded.
18. A step always rounds a machined tolerance up, even if the multiple below is nearer.
19. A step never rounds a purchased part.

For what a report tells me, in a file of either kind, and gap by gap:

20. I'm warned whenever a plan's machined tolerances, taken as three sigmas, would miss a target. That
    figure never changes the processes, tolerances, costs, yields, verdict or exit code.
21. I'm never told that a target is met without a bell curve when that rests on a guessed sigma.

## Other rules that a user would notice
- A machine holds three sigmas, or its `tightest` if that's wider.
- The bell-curve yield is the one that has to meet the target. The floor doesn't steer the plan.
- The floor is plain Chebyshev, by the nearer limit, even if the gap is off center.
- In advice on a target that's missed, an average gap that's on a limit isn't inside the clearance.
- Yields are rounded down to five places, and misfits per million are rounded up. A gap that's exactly
  on a limit fits.
- A plan meets the target if its printed yield does. That comes from a float, so the true yield can be
  short by about 1 assembly in 10^16.
- A bell-curve yield prints as 100% once its misfits are too few for a float, at about 1 in 10^16.
- A target of 50% or less is refused, which also catches 0.9973 written for 99.73.
- An unknown field, a repeated name or a number with too many places is refused, and never ignored or
  rounded. Names count as the same if they differ only in spaces at their ends, the kind of space,
  invisible characters or how an accent was typed. Case matters, so D and d are different.
- In a file of either kind, a field that's repeated or can't be read, inside a gap or dimension, gets that
  gap's or dimension's name in double quotes, if its `name` is text. If `name` is repeated, the first is
  used. A file that isn't JSON at all gets a line and column instead.
- A length, including `drawing_step`, may be written in quotes, as in "0.005".
- An impossible sigma, even one that's negative or above 1,000,000, gets one line on standard error, which
  names its process or dimension in double quotes and says what would be accepted. For a purchased part,
  that includes leaving the sigma out.
- If several sigmas are impossible, the first such process is named, or else the first such dimension.
  That comes before a repeated name or a fault in `costs`, and after a field that can't be read.
  One with too many digits to read, such as 1e30 or -0.0000001, takes its turn as such a field.
- In a band of 0.000001, no sigma can be given, since half the band needs seven places. With none, the
  part is taken to have a sigma of 0.000001, which errs toward a lower yield.
- If dimensions tie for the largest spread, the first one listed is named.
- When the target is out of reach, the table shows every dimension at its tightest, and the report
  says what change of nominal would center the gap. Nominal sizes are never changed for you.

With `gaps`:
- A gap has to spell a dimension's name exactly, as `costs` does a process's. Any other spelling is an
  unknown dimension. A gap may have the same name as a dimension.
- A `clearance`, `gaps` or `effect` that's null still counts as given. A `target_yield` that's null
  counts as left out. The file's `target_yield` is held to its limits even if no gap uses it.
- A refusal names the gap or dimension at fault in double quotes. A field that can't be read comes
  first, then other faults in the processes and dimensions, then each gap's in turn, and last a
  dimension that's in no gap.
- A file with both `clearance` and `gaps`, or neither, is refused for that before anything but bad JSON.
  If it has neither, and has top-level fields that neither kind of file knows, the first is named instead,
  with a hint if it's close to one that's known.
- Gaps keep the file's order. Dimensions keep the order of `dimensions`, in every table and list.
- If any gap is out of reach or too close to call, every dimension is shown at its tightest, and each
  such gap's section says which it is, with advice from its own dimensions. The verdict is "too close
  to call" only if no gap is out of reach.
- Advice on centering is followed by the gap's machined dimensions that are in no other gap, or "none".
- A plan that isn't proved cheapest has a second line, which says that the search stopped at
  `--proof-limit`, or else that a cheaper plan is too close to call.
