# Reviews

## 2027-01-06, at c861252
One small bug, in the wording of a refusal. No wrong plan, cost, yield or verdict was found, and no panic.

### Bug: with `gaps`, a field that's given twice is refused without naming its gap or dimension
- **Input:** samples/gearbox_gaps.json, with the wall rib's costs as `{"mill": 3, "mill": 4, "jig bore": 9.8}`.
- **Right answer:** a refusal that names `"wall rib"`, as it does for `"mill": 3.001`. NOTES.md says "A refusal
  names the gap or dimension at fault in double quotes, even for a field that can't be read", and the
  ticket on gaps asked for that.
- **What it did:** exited with 2, and said `tolplan: "dimensions[7].costs.*, line 21": appears twice`.
- A gap is no different. A second `"closes"` in "gear to wall" gets `tolplan: "gaps[1].closes": appears twice`,
  with no name and no line. That gap is "Gap 2" in a report, so the number points a reader to the wrong one.

### For the owner to decide
Each of these is deliberate or documented, but could hurt a user.
1. **With a step, parts can be to the drawing and still miss the yield, with no warning.** The yields come from
   the sigmas, as the ticket asks. With `"drawing_step": 0.1`, samples/gearbox.json shows ±0.1 on every
   machined row, and still 99.87496%. A shop that takes ±0.1 as its three sigmas would get about 92.5%. The
   yield holds only if the named process is used. Should the report say so?
2. **A step rounds up, and leaves purchased parts alone,** where the ticket says "nearest". A sigma of 0.0204
   in steps of 0.005 gives ±0.065, not ±0.06. That's what SPEC.md requires, and NOTES.md asks you to confirm it.
3. **The "floor for any distribution" can be too high for a purchased part with no `sigma`.** One part at ±0.12,
   in a clearance of -0.1 to 0.1, gets a floor of 84%. Parts spread evenly over that band fit 83.3% of the time,
   and parts near its ends never do. A footnote does say that the sigma is assumed.
4. **A mistyped nominal puts the blame on a good part.** With the spacer of samples/gearbox.json at 79.3 for
   7.93, the report says that the average gap is outside the clearance, but then names the front bearing: "only a
   different part can improve it". You've accepted naming the largest spread, but that advice could sell a bearing.
5. **With hundreds of gaps, the search can take minutes and gain nothing.** 2,000 dimensions of five processes, in
   667 gaps of up to five that overlap their neighbors, took 123 seconds for an unproved plan. `--proof-limit 0`
   gave the same cost in 6. README.md does say that the time grows with the number of gaps.

### What was tried
- About 5,000 random files of both kinds, with and without a step, against a separate program that tries every
  combination. They had tied prices and sigmas, sigmas from 0.000001 to 10,000, targets from 50.00001 to 99.99999,
  and gaps that average on or beyond a limit. Verdicts, exit codes, tolerances, costs, yields, the dimension
  blamed, the advice on centering and each gap's name and effects all agreed.
- Some 140 odd inputs: each edge of `drawing_step`, misspelled and repeated fields, nulls, a byte-order mark, UTF-16,
  a file cut short or given twice, names in other scripts or with invisible marks, and odd `--proof-limit`s.
- The program and its file through links, its report piped back in, a full or closed output, no `.foreign`
  folder, an empty environment, and a false `statistics.py` on PYTHONPATH.
- About 50 larger files, with up to 2,000 dimensions, 60 processes or 667 gaps, in chains, hubs and nests.

## 2027-01-06, at 9395aa2
A second look, where the review above didn't go. Three small bugs, each a case where the program doesn't do what
README.md or NOTES.md says. No wrong cost, yield or verdict was found. The bug above is still there.

### Bug: ordinary stacks of 500 dimensions aren't proved cheapest
- **Input:** a clearance of -1 to 1 and a target of 99.73. The processes are saw, mill, turn, fine turn and grind,
  with sigmas of 0.1, 0.025, 0.02, 0.01 and 0.003. Each of 500 dimensions has a nominal of 0 and opens the gap. With
  Python's `r = random.Random(1)`, its costs are `c = r.uniform(1, 5)` and then
  `{p: round(c := c * r.uniform(1.2, 1.8), 2) for p in processes}`, so each process costs 20% to 80% more than the last.
- **Right answer:** 6005.43, proved cheapest. README.md says of five processes for each dimension, "Expect a plan
  that's proved cheapest for 500". `--proof-limit 40000000` gives that answer, in 4.2 seconds.
- **What it did:** gave 6006.46 in 3.9 seconds, with "a cheaper one may exist". That report is true, but it isn't what
  README.md promises. Of 18 such stacks, with other clearances and prices, 11 were unproved.

### Bug: a negative sigma is refused with no name, and with the wrong limits
- **Input:** samples/gearbox.json, with mill's sigma as -0.025, or the front bearing's as -0.018.
- **Right answer:** a line like the one for a sigma of 0 or 0.18. NOTES.md says that an impossible sigma's line "names its
  process or dimension in double quotes and says what would be accepted". That's at least 0.000001 for "mill", and
  0.000001 to 0.06, or none, for "front bearing".
- **What it did:** exited with 2, and said `"processes[1].sigma": must be 0 to 1000000`, or the same of
  `"dimensions[2].purchased.sigma"`. But 0 is refused for both, and so is anything above 0.06 for the bearing.
  A test in src/stack_file.tests expects today's words.

### Bug: a run whose Python is killed can still end with a report
- **Input:** a stack like the first, with 700 dimensions, and the Python process killed by a signal 0.8 seconds in.
- **Right answer:** exit code 3 and no report. Rule 8 in NOTES.md says that a crash in Python "gets me an error and
  never a report".
- **What it did:** in 2 runs of 11, it printed a report and exited with 0, with a line on standard error that the process
  was killed. The plan's cost was that of an undisturbed run, so this breaks only the letter of the rule.

### For the owner to decide
1. **A purchased part with both limits on one side of its nominal can't be entered as it's sold,** such as a dowel at
   +0.012/+0.004. A `minus` of -0.004 is refused with "must be 0 to 1000000". Dropping the sign plans a different part,
   and moving the nominal puts figures in the table that aren't the supplier's. README.md doesn't give this limit.
2. **Pausing a long run for over a minute usually loses it.** With 700 dimensions, after Ctrl-Z and a wait of 65 seconds,
   8 runs of 10 exited with 3 and "Python didn't answer". README.md doesn't mention a time limit.
3. **A Python that can't start gives exit code 2, as bad input does,** even with `.foreign` in place, as under
   `ulimit -n 12`. README.md gives 3 for a Python that failed, and 2 only for the missing folder.
4. **Unrelated subassemblies are better planned in separate files.** Twelve of them, each with 16 dimensions in 5 gaps and
   none shared, were proved cheapest in a second in all. In one file they took about 20 seconds, unproved, and cost up
   to 0.43% more. Up to four in a file were always proved.

### What was tried
- 300 random stacks of 8 to 30 dimensions, too many to try every combination, against a separate program. The cheapest
  cost and the cost after tightening agreed, and no swap was left that would save money. Each got the same cost as a
  file with one gap, with that gap twice and the dimensions shuffled, mirrored, and in a unit a thousand times smaller.
  Under four small `--proof-limit`s, every plan met its target, and a higher limit never gave a dearer one.
- 500 files that meet or miss their target by a hundred-millionth of a point or less, each with a `clearance` and with
  `gaps`, against 60-digit arithmetic. Every verdict was right, including "too close to call".
- About 130 more odd inputs: exponents, quoted and overflowing numbers, wrong types and signs, and deep nesting.
- Python killed or hung, the program paused or signaled, 40 runs at once, closed input and error streams, a slow pipe,
  and odd paths and locales. No process was left behind.
- About 100 larger files: up to 400 processes for a dimension, 300 gaps on 30 dimensions, 50 gearboxes in one file, and
  one costly dimension that makes all earlier tightening needless. The slowest took 34 seconds.
