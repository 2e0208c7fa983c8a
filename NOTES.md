# Notes

## Open questions about the spec
None.

## Rules that must always hold
These hold for a file with a `clearance`, and gap by gap for a file with `gaps`.

1. I'm never told to machine a dimension to ±0, or to a tolerance that my machines can't hold. So with a
   `drawing_step`, each machined tolerance goes up to a whole number of steps, even if the multiple below
   is nearer.
2. A purchased part keeps exactly the tolerance that its supplier gives, even with a step.
3. A plan that I'm given has one process for each dimension, meets every gap's own target with those
   processes, and costs what the report says.
4. If a plan is called cheapest, no choice of processes meets every target for less.
5. I'm told that a target is out of reach only when no choice of processes reaches it, and then I'm told
   which dimension is most responsible, if any part varies.
6. The floor is never more than Chebyshev's inequality gives, and I'm never shown a bell-curve yield
   that's below it.
7. The plan is for the parts and gaps in my file, and the report shows that plan.
8. A question that Python fails to answer, or answers too high or too low, gets me an error and never a
   report.
9. No yield that I'm shown treats a machined dimension, or a part that's sold with a tolerance, as if it
   didn't vary.
10. A file whose sigmas are all possible is never refused for them.
11. The yields for all gaps at once never promise more than the gaps' own yields guarantee, however their
    misfits overlap.
12. A step never changes the processes, the costs, the yields, the verdict or the exit code.
13. I'm warned whenever a plan's machined tolerances, taken as three sigmas, would miss a target. That
    figure changes nothing else in the report, nor the exit code.
14. I'm never told that a target is met without a bell curve when that rests on a guessed sigma.

## Other rules that a user would notice
Yields:
- Yields are rounded down to five places, and misfits per million are rounded up.
- A gap that's exactly on a limit fits. But in advice on a target that's missed, an average gap that's on
  a limit isn't inside the clearance.
- The bell-curve yield comes from a float. So it can be too high by about 1 assembly in 10^16, and prints
  as 100% once its misfits are that few.
- A Python that's killed between questions is started again. Every answer is still checked, and the
  report is the same.

Reports:
- Gaps keep the file's order. Dimensions keep the order of `dimensions`, in every table and list.
- If dimensions tie for the largest spread, the first one listed is named.
- Nominal sizes are never changed for you.
- With `gaps`, the section of each gap that misses its target says whether that's out of reach or too
  close to call. The verdict is "too close to call" only if no gap is out of reach.
- If advice on centering a gap has no machined dimension to list, it says "none".
- A plan that isn't proved cheapest has a second line, which says that the search stopped at
  `--proof-limit`, or else that a cheaper plan is too close to call.

Files:
- An unknown field, a repeated name or a number with too many places is refused, and never ignored or
  rounded.
- Names count as the same if they differ only in spaces at their ends, the kind of space, invisible
  characters or how an accent was typed. Case matters, so D and d are different. A gap may have the same
  name as a dimension.
- A gap has to spell a dimension's name exactly, as `costs` does a process's. Any other spelling is unknown.
- A length, including `drawing_step`, may be written in quotes, as in "0.005".
- A `clearance`, `gaps` or `effect` that's null still counts as given. With `gaps`, a `target_yield` that's
  null counts as left out, and the file's is held to its limits even if no gap uses it.
- In a band of 0.000001, no sigma can be given, since half the band needs seven places. With none, the
  part is taken to have a sigma of 0.000001, which errs toward a lower yield.

Refusals:
- A refusal names the gap or dimension at fault in double quotes. That goes for a field in one that's
  repeated or can't be read too, if its `name` is text. If `name` is repeated, the first is used.
- An impossible sigma, even one that's negative or above 1,000,000, gets one line on standard error, which
  names its process or dimension in double quotes and says what would be accepted. For a purchased part,
  that includes leaving the sigma out.
- A file with several faults is refused for the first of these:
  1. It isn't JSON at all. The refusal gives a line and column.
  2. It has both `clearance` and `gaps`, or neither. If it has neither, and has top-level fields that
     neither kind of file knows, the first is named instead, with a hint if it's close to one that's known.
  3. A field can't be read. A sigma with too many digits, such as 1e30 or -0.0000001, takes its turn here.
  4. A sigma is impossible. The first such process is named, or else the first such dimension.
  5. The processes or dimensions have another fault, such as a repeated name or a fault in `costs`.
  6. A gap has a fault. Each is checked in turn.
  7. A dimension is in no gap.
