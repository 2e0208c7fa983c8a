# Machining Tolerance Planner
This command helps a machine shop to decide which dimension deserves the grinder, and which can stay as
turned. You describe a *stack* of parts, the clearance that its gap must end up with, and the cost and
spread of each process. It then finds an inexpensive process and tolerance for every dimension.

The *yield* is the share of assemblies that fit, and a report gives two figures for it. The yield on a bell
curve is the one that has to meet your target. The *floor* is what Chebyshev's inequality guarantees for any
distribution. It doesn't steer the plan, but shows how much depends on assuming a bell curve.

## Running it
To build it, you need Stet, Python 3.11 or later and a C compiler. The build also writes a `.foreign`
folder, which has to stay beside the program.

    stet build -o tmp/tolplan
    tmp/tolplan samples/gearbox.json

That prints:

    Gearbox shaft end play
    Clearance 0.05 to 0.33 mm, average gap 0.19 mm, target yield 99.73%

    This plan meets the target, and is proved to be the cheapest that does.
    Tightening gave a cost of 45.90, swaps 45.90, and an exhaustive search 45.90.

    Dimension       Nominal  Tolerance  Process     Cost  Variance
    housing depth        92  ±0.075     mill       14.00     33.2%
    cover spigot          4  ±0.03      fine turn   4.60      5.3%
    front bearing        15  +0/-0.12   purchased   6.40     17.2%
    shaft shoulder       22  ±0.03      fine turn   7.60      5.3%
    gear hub             28  ±0.06      turn        4.00     21.3%
    spacer             7.93  ±0.01      grind       2.90      0.5%
    rear bearing         15  +0/-0.12   purchased   6.40     17.2%

    Total cost                      45.90
    Yield on a bell curve       99.87496%  about 1,251 in a million don't fit
    Floor for any distribution  90.39795%  at most 96,021 in a million don't fit

    9.47701 points of the yield depend on assuming a bell curve.
    Without it, the target isn't assured.

samples/valve.json shows a target that's out of reach, and samples/gearbox_gaps.json plans three gaps at
once. A file named `-` is standard input. The exit code is 0 for a plan, 1 if a target is out of reach
or too close to call, 2 for bad input, and 3 if Python or the output failed.

## Describing a stack
A stack is a JSON file like this one:
```json
{
  "name": "Pulley end play",
  "unit": "mm",
  "clearance": {"min": 0.17, "max": 0.35},
  "target_yield": 99.73,
  "processes": [
    {"name": "turn", "sigma": 0.03},
    {"name": "grind", "sigma": 0.004, "tightest": 0.02}
  ],
  "dimensions": [
    {"name": "shaft", "nominal": 15.2, "effect": "opens", "costs": {"turn": 2, "grind": 6.5}},
    {"name": "bearing", "nominal": 15, "effect": "closes",
     "purchased": {"plus": 0, "minus": 0.12, "sigma": 0.02, "cost": 4}}
  ]
}
```
- The gap is the sum of the dimensions whose `effect` is `opens`, less those whose effect is `closes`.
- `unit` is only a label.
- `target_yield` is a percentage, above 50 and below 100.
- A process's `sigma` is its standard deviation. Its tolerance is ±3 sigma, or ±`tightest` if you give
  that and it's wider.
- `costs` lists the processes that can make a dimension, each with its price for that dimension.
- A `purchased` part has its supplier's `plus` and `minus`, and is taken to average the middle of
  them. Its `cost` may be left out. So may its `sigma`, which is then a sixth of the band,
  rounded up to six places. That's a guess unless the band is 0, so if the gap's floor meets its target,
  the report says that the target isn't assured until the sigmas marked * are measured.
- A sigma that can't be true is bad input. A process's must be 0.000001 to 1,000,000, even if it has a
  `tightest` or nothing uses it.
- A part's *band* is its `plus` and `minus` added together. If you give its sigma, that must be from 0 to
  half the band, and can be 0 only if the band is. So a part at ±0, such as a gauge block, has a sigma
  of 0 or none. A part with no sigma is accepted however narrow its band is.
- Lengths have up to six decimal places and reach 1,000,000. Costs have two and reach 1,000,000,000.

## Reading a report
Both yields assume that the parts are independent, that the sigmas are right, and that each process is
centered on its nominal. Parts that vary more than their sigmas can fit less often than even the floor
says, though each is within the tolerance shown. The floor goes by the nearer limit, so it's cautious for
a gap that's off center.

A wide `tightest` or a drawing step makes a tolerance more than three sigmas, so parts can be to the
drawing and still miss the yield. A plan therefore gets a second bell-curve yield, with each machined
sigma taken as a third of the tolerance shown, rounded up to six places. Purchased parts keep their
sigmas. If that yield, rounded down, is below the target, the report or the gap's section ends like this:

    Parts machined only to the tolerances shown would yield 92.45074%, so keep to the processes named.

That figure never steers the plan, and only a report that exits with 0 has it.

If a target is out of reach, the table shows every dimension at its tightest. The report names the largest
source of spread, and says what change of nominal would center the gap. When the average gap misses the
clearance, the size that's wrong needn't be the one that varies most, so the report says to check the
nominal sizes before changing any part or process. If no part varies, it names none and leaves that line out.

Floats can't always settle a yield that's within a billionth of a percentage point of the target. If they
leave a cheaper plan in doubt, the report says so, and calls no plan cheapest. If they leave the tightest
plan in doubt, the target is *too close to call*, and gets the same table and advice as one that's out of reach.

## Several gaps that share dimensions
In place of `clearance`, a file may have `gaps`, as samples/gearbox_gaps.json does. It then describes an
*assembly*:
```json
"gaps": [
  {"name": "end play", "clearance": {"min": 0.17, "max": 0.35}, "target_yield": 99.9,
   "opens": ["shaft"], "closes": ["bearing"]}
]
```
- Its dimensions have no `effect`, since one may open one gap and close another.
- `opens` or `closes` may be empty or left out, but not both. A gap names a dimension at most once, and
  every dimension has to be in some gap.
- A gap with no `target_yield` takes the file's, which is otherwise optional.
- There has to be a gap, and no two may have the same name. The rules for a stack apply too.

Each dimension gets one process and is paid for once, and each gap's bell-curve yield has to meet its
own target. "Cheapest" is over the whole assembly. The report has one table of dimensions, then a
section for each gap, and ends like this:

    All gaps at once, at worst
    Yield on a bell curve       99.58424%  at most 4,158 in a million don't fit
    Floor for any distribution  70.94316%  at most 290,569 in a million don't fit

Gaps that share a part don't fail independently. So each of those figures is 100% less the sum of what
each gap's printed yield lacks of 100%, and never below 0. **They don't steer the plan, and can be below
the targets,** as here, where each gap has to meet 99.73% or more.

If any gap misses its target there's no plan, and that gap's section gives advice from its own dimensions.
Resizing a shared dimension would move other gaps, so advice on centering lists the gap's machined
dimensions that are in no other gap.

## Rounding to a drawing step
A file of either kind may have a `drawing_step` at its top level, in the file's unit:
```json
"drawing_step": 0.005
```
- Each machined tolerance in the table is then a whole number of steps, even if a target is out of reach
  or too close to call. So ±0.0729, ±0.0582 and ±0.0288 become ±0.075, ±0.06 and ±0.03.
- **It's always rounded up,** even if the multiple below is nearer, since its process can't hold anything
  tighter. So ±0.0612 becomes ±0.065, and ±0.002 becomes ±0.005.
- **A purchased part isn't rounded,** and keeps its supplier's tolerance.
- Nothing else changes, apart from the warning above. Nominals aren't rounded, and the yields still come
  from the sigmas.
- The step is above 0 and at most 1,000,000, with up to six decimal places. A null counts as left out.

## How it searches
Python's `statistics.NormalDist`, in a sandbox with no network and none of your files, gives the normal
yields, and the planner checks each against a formula of its own. From those it finds the *budget*:
the most variance that still meets the target. It starts with the cheapest processes, tightens
whichever dimension buys the most yield for the money until it's within the budget, and then looks for
cheaper swaps. Last, an exhaustive search either confirms that plan or finds the cheapest.

With `gaps`, each gap has its own budget. The planner estimates what variance is worth in each gap, starts
with the best buys by that estimate, tightens whichever dimension removes the most excess for the money,
and looks for cheaper swaps. The exhaustive search is then a branch and bound, which shares each
dimension's cost among its gaps to find the least that a partial plan could end up costing.

Either exhaustive search stops after `--proof-limit` partial plans, ten million by default, which can take
500 MB. The report then says that a cheaper plan may exist. With `gaps`, one limit covers all of that
search, bounds included, and the best plan so far is kept.

## Limits
- A purchased part's limits can't both be on one side of its nominal, as in +0.012/+0.004.
- A stack's time grows about as the square of its dimensions. With five processes for each, 500 dimensions
  have taken 1.5 to 2.5 seconds, 2,000 have taken 22 to 31, and 3,500 have taken 78 to 91. For 500, whether
  the plan is proved cheapest depends on the prices. Expect an unproved one for 2,000 or more.
- With four processes for each, 16 dimensions in 5 gaps have been proved cheapest in under a second. That
  isn't assured: if prices are exactly in step with variance and most dimensions are in most gaps, the
  search can reach its limit. Expect an unproved plan for 200 dimensions in 20 gaps, which has taken up to
  5 seconds. Larger files have taken 18 seconds for 1,000 in 100, and 42 for 2,000 in 200.
- With hundreds of gaps, the search can take minutes and gain nothing on `--proof-limit 0`.
- Unrelated subassemblies do better in separate files, where they're planned sooner and are likelier to be
  proved cheapest.
- A run that's paused for over a minute usually fails with "Python didn't answer".
- A Python that can't start gives exit code 2, as bad input does. That happens if the `.foreign` folder is
  missing, and can happen even with it in place.

## What's proved, checked and tested
This goes for both kinds of file, and gap by gap if there are several.

**These are proved** for any run that prints a report, whatever Python answers:
- What's planned is what the file says: each name, nominal, sigma, `tightest`, price, `plus` and `minus`,
  any drawing step, and each gap's clearance, target and dimensions, with the side that each is on.
- Every sigma that a plan rests on is within the limits above. The check of a file's sigmas refuses it just
  when one of them, used or not, is outside those limits.
- Each machined dimension gets one of its own processes, at its price, and the total cost counts it once.
  Its tolerance is ±3 sigma or the process's `tightest`, whichever is wider, and is never ±0. A step takes
  that up to the least whole number of steps, and otherwise it isn't rounded.
- Each purchased part keeps its supplier's tolerance, with or without a step.
- A gap's variance is the sum of its dimensions', and each adds to it unless it's a part that's sold at ±0.
  Its average, and its distance from each limit, follow from the nominals, the middle of each purchased
  part's tolerance and the clearance.
- The floor is Chebyshev's bound for the nearer limit, rounded down. At least that share fits in any batch
  whose gaps stray from the planned average no more than the plan's variance says.
- The yields for all gaps at once follow the rule above, and the bell curve's isn't below the floor. In any
  batch where each gap's own yield holds, at least that share fits in every gap, however the misfits overlap.
- If a plan is called cheapest, no choice of processes meets every target for less. The verdict on an
  unproved plan never has the word "cheapest".
- A target is called out of reach only if no choice of processes meets it, and the verdict says so just
  when some target is. If any part in that gap varies, the report names the one that varies most, with each
  at its best. If the average gap also isn't inside the clearance, the next line says to check the nominals.
- The report shows the planner's verdict, total cost and yields, and each row has its own dimension's name,
  nominal, tolerance, process and cost.
- A target is said to be met without a bell curve just when the floor meets it and no sigma is a guess. If
  the floor meets it on a guess, the report asks for the sigmas to be measured.
- Every plan, and nothing else, has a second yield, from the tolerances that are shown. The report warns
  with that figure just when it's below the target.
- With a `clearance`, the points that depend on a bell curve are the one yield less the other, there's a
  warning whenever only the bell curve meets the target, and a table that misses it is said not to be a plan.
- The report is all that goes to standard output. Once it's written, the exit code is 1 if a target is out
  of reach or too close to call, and otherwise 0.

Those proofs stop short in these places:
- "Cheapest" and "out of reach" rest on the checks below, and on two things that are only tested. One is
  that the planner's own formula for the bell curve is right, to two ten-billionths of a point. The other
  is that, by that formula, adding spread never helps a plan to meet a target.
- A plan that's said to meet a target may fall short of it by less than a billionth of a point.
- The report's proofs end at the cells of its tables. Lining them up, and dropping trailing zeros from a
  length, are left to Stet's library.
- Nothing proves that a good file is accepted, that a run ends with a report, or that the exhaustive search
  finishes within its limit.

**These are checked on every run,** and there's no report if a check fails:
- Each yield from Python is a probability, isn't below its floor, and matches the planner's own formula to
  its last printed place.
- The search for a budget starts between a variance that meets the target and one that misses it.
- A plan meets every target by its printed yields on a bell curve, and a gap that's called out of reach or
  too close to call misses its target.
- The plan that the exhaustive search traces back has the cost that it found, and is within every budget.
  With `gaps`, the plan after swaps is checked against every budget too.

**Everything else is only tested.** That includes:
- opening the file that you name, the fields' names and defaults, and the exit code when Python crashes
- what a refusal says, which sigma it names, and the refusal of any other bad input, such as a sigma of 1e30
- the order of tightening and swaps, and that "too close to call" is kept for yields that near to a target
- that the table and its yields are the tightest that the shop can do when there's no plan
- that a step changes no process, cost, yield, verdict or exit code
- the rest of the report, such as its headings, the effects, the shares of variance, the misfits in a
  million and the advice on centering

The tests compare 1,900 small stacks and 1,400 small assemblies with trying every combination. Of those,
800 go through the printed reports, both with and without a step. Other tests try sigmas on each side of
their limits, spoil each field of the gearbox samples' gaps and dimensions, and check the verdicts on 60
borderline stacks by 70-digit arithmetic. These two commands run the proofs and all the tests:

    stet prove --thorough
    stet test --thorough --scripts

## Finding your way in the code
Start at src/main.stet, which takes a file through three stages. Each module begins by saying what it's for.

| Stage | For a stack | For an assembly | For both |
|-|-|-|-|
| Reading | stack_file | assembly_file | file_kind, entries, sigmas, names, decode_fault, refusal |
| Planning | planner, search, exhaustive | joint_planner, joint_search, joint_exhaustive | gap_outcome, yields, verdict |
| Reporting | report | joint_report | wording |

A module's tests are beside it. Those in src/command/ run the whole command on a simulated machine, and the
scripts in test/ run the built program.
