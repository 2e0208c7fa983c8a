# Machining Tolerance Planner
Finds an inexpensive set of part tolerances that lets an assembly fit, and shows how much of the
predicted yield depends on assuming a bell curve.

Building needs Python 3.11 or later and a C compiler. Keep the `.foreign` folder beside the program.

    stet build -o tmp/tolplan
    tmp/tolplan samples/gearbox.json

That prints:

    Gearbox shaft end play
    Clearance 0.05 to 0.33 mm, average gap 0.19 mm, target yield 99.73%

    This plan meets the target, and is proved to be the cheapest that does.
    Tightening gave a cost of 45.90, swaps 45.90, and an exhaustive search 45.90.

    Dimension       Nominal  Tolerance  Process     Cost  Variance
    housing depth        92  ±0.075     mill       14.00     33.2%
    cover spigot          4  ±0.03      fine turn   4.60      5.3%
    front bearing        15  +0/-0.12   purchased   6.40     17.2%
    shaft shoulder       22  ±0.03      fine turn   7.60      5.3%
    gear hub             28  ±0.06      turn        4.00     21.3%
    spacer             7.93  ±0.01      grind       2.90      0.5%
    rear bearing         15  +0/-0.12   purchased   6.40     17.2%

    Total cost                      45.90
    Yield on a bell curve       99.87496%  about 1,251 in a million don't fit
    Floor for any distribution  90.39795%  at most 96,021 in a million don't fit

    9.47701 points of the yield depend on assuming a bell curve.
    Without it, the target isn't assured.

samples/valve.json shows a target that's out of reach, and samples/gearbox_gaps.json plans three gaps at
once. A file named `-` is standard input. The exit code is 0 for a plan, 1 if a target is out of reach
or too close to call, 2 for bad input, and 3 if Python or the output failed. Without its `.foreign`
folder, the program can't start, and exits with 2.

## Describing a stack
```json
{
  "name": "Pulley end play",
  "unit": "mm",
  "clearance": {"min": 0.17, "max": 0.35},
  "target_yield": 99.73,
  "processes": [
    {"name": "turn", "sigma": 0.03},
    {"name": "grind", "sigma": 0.004, "tightest": 0.02}
  ],
  "dimensions": [
    {"name": "shaft", "nominal": 15.2, "effect": "opens", "costs": {"turn": 2, "grind": 6.5}},
    {"name": "bearing", "nominal": 15, "effect": "closes",
     "purchased": {"plus": 0, "minus": 0.12, "sigma": 0.02, "cost": 4}}
  ]
}
```
- The gap is the sum of the dimensions whose `effect` is `opens`, less those whose effect is `closes`.
- `unit` is only a label.
- `target_yield` is a percentage, above 50 and below 100.
- A process's `sigma` is its standard deviation. Its tolerance is ±3 sigma, or ±`tightest` if you give
  that and it's wider.
- `costs` lists the processes that can make a dimension, each with its price for that dimension.
- A `purchased` part has its supplier's `plus` and `minus`, and is taken to average the middle of
  them. Its `cost` may be left out. So may its `sigma`, which is then a sixth of the band,
  rounded up to six places. That's a guess unless the band is 0, so if the gap's floor meets its target,
  the report says that the target isn't assured until the sigmas marked * are measured.
- A sigma that can't be true is bad input. A process's must be 0.000001 to 1,000,000, even if it has a
  `tightest` or nothing uses it.
- A part's *band* is its `plus` and `minus` added together. If you give its sigma, that must be from 0 to
  half the band, and can be 0 only if the band is. So a part at ±0, such as a gauge block, has a sigma
  of 0 or none. A part with no sigma is accepted however narrow its band is.
- Lengths have up to six decimal places and reach 1,000,000. Costs have two and reach 1,000,000,000.

Both yields assume that the parts are independent, that the sigmas are right, and that each process
is centered on its nominal. The floor goes by the nearer limit, so it's cautious for a gap that's off
center.

A wide `tightest` or a drawing step makes a tolerance more than three sigmas, so parts can be to the
drawing and still miss the yield. A plan therefore gets a second bell-curve yield, with each machined
sigma taken as a third of the tolerance shown, rounded up to six places. Purchased parts keep their
sigmas. If that yield, rounded down, is below the target, the report or the gap's section ends like this:

    Parts machined only to the tolerances shown would yield 92.45074%, so keep to the processes named.

That figure never steers the plan, and only a report that exits with 0 has it.

When the average gap misses the clearance, the report says by how much to move it, and names the
largest source of spread, which needn't be the size that's wrong. So it then says to check the nominal
sizes before changing any part or process. If no part varies, it has neither of those two lines, since
nothing in the file says which nominal is wrong.

## Several gaps that share dimensions
In place of `clearance`, a file may have `gaps`, as samples/gearbox_gaps.json does:
```json
"gaps": [
  {"name": "end play", "clearance": {"min": 0.17, "max": 0.35}, "target_yield": 99.9,
   "opens": ["shaft"], "closes": ["bearing"]}
]
```
- Its dimensions have no `effect`, since one may open one gap and close another.
- `opens` or `closes` may be empty or left out, but not both. A gap names a dimension at most once, and
  every dimension has to be in some gap.
- A gap with no `target_yield` takes the file's, which is otherwise optional.
- There has to be a gap, and no two may have the same name. The limits above apply too.

Each dimension gets one process and is paid for once, and each gap's bell-curve yield has to meet its
own target. "Cheapest" is over the whole assembly. The report has one table of dimensions, then a
section for each gap, and ends like this:

    All gaps at once, at worst
    Yield on a bell curve       99.58424%  at most 4,158 in a million don't fit
    Floor for any distribution  70.94316%  at most 290,569 in a million don't fit

Gaps that share a part don't fail independently. So each of those figures is 100% less the sum of what
each gap's printed yield lacks of 100%, and never below 0. **They don't steer the plan, and can be below
the targets,** as here, where each gap has to meet 99.73% or more.

If any gap's target is out of reach or too close to call, every dimension is shown at its tightest, and
that gap's section gives advice from its own dimensions. Resizing a shared dimension would move other
gaps, so advice on centering lists the gap's machined dimensions that are in no other gap.

## Rounding to a drawing step
A file of either kind may have a `drawing_step` at its top level, in the file's unit:
```json
"drawing_step": 0.005
```
- Each machined tolerance in the table is then a whole number of steps, even if a target is out of reach
  or too close to call. So ±0.0729, ±0.0582 and ±0.0288 become ±0.075, ±0.06 and ±0.03.
- **It's always rounded up,** even if the multiple below is nearer, since its process can't hold anything
  tighter. So ±0.0612 becomes ±0.065, and ±0.002 becomes ±0.005.
- **A purchased part isn't rounded,** and keeps its supplier's tolerance.
- A plan gets the warning above if the wider tolerances alone would miss a target.
- Nothing else changes. Nominals aren't rounded, and the yields still come from the sigmas.
- The step is above 0 and at most 1,000,000, with up to six decimal places. A null counts as left out.

## How it searches
Python's `statistics.NormalDist`, in a sandbox with no network and none of your files, gives the normal
yields, and the planner checks each against a formula of its own. From those it finds the *budget*:
the most variance that still meets the target. It starts with the cheapest processes, tightens
whichever dimension buys the most yield for the money until it's within the budget, and then looks for
cheaper swaps. Last, an exhaustive search either confirms that plan or finds the cheapest.

That search stops after `--proof-limit` partial plans, ten million by default, which can take 500 MB.
The report then says that a cheaper plan may exist.

The time grows about as the square of the number of dimensions. With five processes for each, 500
dimensions have taken 1.5 to 2.5 seconds, 2,000 have taken 22 to 31, and 3,500 have taken 78 to 91.
For 500, whether the plan is proved cheapest depends on the prices. Expect an unproved one for 2,000 or more.

Floats can't always settle a yield that's within a billionth of a percentage point of the target. If
they leave a cheaper plan in doubt, the report says so, and calls no plan cheapest. If they leave the
tightest plan in doubt, the target is *too close to call*, and isn't said to be out of reach.

With `gaps`, each gap has its own budget. The planner estimates what variance is worth in each gap,
starts with the best buys at those prices, tightens whichever dimension removes the most excess for the
money, and looks for cheaper swaps. The exhaustive search is then a branch and bound, which shares each
dimension's cost among its gaps to find the least that a partial plan could end up costing. One
`--proof-limit` covers all of that search, bounds included, and the best plan so far is kept if it stops.

With four processes for each, 16 dimensions in 5 gaps have been proved cheapest in under a second. That
isn't assured: if prices are exactly in step with variance and most dimensions are in most gaps, the
search can reach its limit. Expect an unproved plan for 200 dimensions in 20 gaps, which has taken up to
5 seconds. The time grows with the number of gaps: 1,000 in 100 have taken 18 seconds, and 2,000 in 200
have taken 42.

## What's proved, checked and tested
**Proved,** for any run that prints a report on a file with a `clearance`, and whatever Python answers:
- The stack that's planned is the one in the file: each name, nominal, effect, sigma, `tightest`,
  price, `plus` and `minus`, the clearance, the target and any drawing step.
- Each made dimension gets one of its own processes, at its price. Its tolerance is ±3 sigma or that
  process's `tightest`, whichever is wider.
- With a step, the table shows that tolerance as the least whole number of steps that's at least as wide,
  so the machine can still hold it, and it's never ±0. With no step, the table shows it unrounded.
- Each purchased part keeps its supplier's tolerance, with or without a step.
- Each sigma that the file gives for a dimension or its processes is within the limits above. Nothing
  is machined to ±0, and every dimension adds to the variance, unless it's a part that's sold at ±0.
- The total cost and variance are the sums of the dimensions'.
- The average gap, and its distance from each limit, follow from the nominals, their effects, the
  middle of each purchased part's tolerance and the clearance.
- The floor is Chebyshev's bound for the nearer limit, rounded down. At least that share fits in any
  batch whose gaps stray from the planned average no more than the plan's variance says.
- If a plan is called cheapest, no combination that meets the target costs less.
- The target is called out of reach only if no combination meets it. If any part varies, the report
  then names the one that varies most, with each at its best.
- The report's verdict is the planner's, and that of an unproved plan never has the word "cheapest".
  Each row has its own dimension's name, nominal, tolerance, process and cost, and the total cost and
  both yields are the plan's.
- The points that depend on a bell curve are the one yield less the other, and there's a warning
  whenever only the bell curve meets the target. A table that misses it is said not to be a plan.
- The target is said to be met without a bell curve just when the floor meets it and no sigma is a guess.
  If the floor meets it on a guess, the report asks for the sigmas to be measured.
- Every plan, and nothing else, has a second yield, from the tolerances that are shown. The report warns
  with that figure just when it's below the target.
- If there's no plan, some part varies and the average gap isn't inside the clearance, the line after the
  largest spread says to check the nominal sizes.
- That report is all that goes to standard output. Once it's written, the exit code is 1 if the target
  is out of reach or too close to call, and otherwise 0.

**Proved for a file with `gaps`,** in the same way:
- The assembly that's planned is the one in the file, including each gap's clearance, target and
  dimensions, and the side that each is on.
- Each dimension gets one process, and the total cost counts it once. All that's proved above of
  tolerances, steps, purchased parts and sigmas holds.
- Each gap's margins, variance and floor follow from its own dimensions, with those processes.
- If it's called cheapest, no choice of processes meets every target for less.
- A gap is called out of reach only if no choice of processes meets its target. Its section then says
  so, and so does the verdict, which says it at no other time.
- If any part in such a gap varies, its section names the one that varies most, with each at its best.
- What's proved above of guessed sigmas, the second yield and checking the nominal sizes holds gap by gap,
  each from its own dimensions.
- The yields for all gaps at once follow the rule above, and the bell curve's isn't below the floor. In
  any batch where each gap's own yield holds, at least that share fits in every gap, however the
  misfits overlap.
- The report's verdict is the planner's, and that of an unproved plan never has the word "cheapest".
  Each row of the table of dimensions shows its own dimension's plan, and each gap's section has its own
  yields. What's proved above of standard output and the exit code holds.

It's also proved that the check of a file's sigmas refuses it just when one of them, used or not, is
outside those limits. What the refusal says, and which sigma it names, are only tested. So is the
refusal of one with too many digits to reach that check, such as 1e30.

**Where those proofs stop:**
- Both yields come from the sigmas. Parts that vary more than that can fit less often than even the
  floor says, though each is within the tolerance shown.
- "Cheapest" and "out of reach" rest on the checks below, and on two things that are only tested. One
  is that the planner's own formula for the bell curve is right, to two ten-billionths of a point. The
  other is that, by that formula, adding spread never helps a plan to meet a target.
- A plan that's said to meet the target may fall short of it by less than a billionth of a point.
- It's only tested that "too close to call" is kept for yields that near to the target.
- When there's no plan, it's only tested that the table and its yields are the tightest that the shop
  can do.
- The report's proofs end at the cells of its tables. Lining them up, and dropping trailing zeros from
  a length, are left to Stet's library.
- Nothing proves that a good file is accepted, that a run ends with a report, or that the exhaustive
  search finishes within its limit.

**Checked on every run,** with no report if the check fails:
- Each yield from Python, including the second yield and those that set the budget, is a probability and
  isn't below its floor. It also matches the planner's own formula to its last printed place, so it's
  neither too high nor too low.
- The search for the budget starts between a variance that meets the target and one that misses it.
- A plan that you're given meets the target, by its printed yield on a bell curve. A table that's
  called out of reach or too close to call misses it.
- The plan that the exhaustive search traces back has the cost that it found, and is within the budget.
- With `gaps`, those checks are made for every gap, so it's called a plan only if every gap meets its
  own target. The plan after swaps is also checked against every budget.

**Only tested:** all that's left above, that the file that's opened is the one that you name, the
fields' names and defaults, the refusal of other bad input, the exit code when Python crashes, the
order of tightening and swaps, and the rest of the report, such as its heading, the shares of variance,
the misfits in a million and the advice on centering. With `gaps`, so are the name, clearance and target
at the top of each gap's section, its table of effects, and the list of dimensions in no other gap.

Small stacks are compared with trying every combination: 1,500 inside the program, and 400 through its
printed reports. Those include purchased parts with no sigma, no cost or a zero side, gauge blocks, gaps
that average on a limit, and searches that stop at `--proof-limit`. Another 500 stacks have sigmas on
each side of their limits, to check the refusals. Each field of each gap and dimension in the gearbox
samples is spoiled in three ways, to check the name in its refusal.
The verdicts on 60 stacks that only just meet or miss their target are checked by 70-digit arithmetic.

Small assemblies with gaps are compared with trying every combination too: 1,000 in the search itself,
and 400 through printed reports. Another 45, of 16 dimensions in 5 gaps, have to be proved cheapest.

The proofs hold with any step, but it's only tested that a file gets the same processes, costs, yields,
verdict and exit code with a step as without. Each of the 800 files above whose printed reports are
compared with every combination is run again with a step, and only its machined tolerances and the
warnings about them may differ. In both runs, those warnings are checked against the printed table.
