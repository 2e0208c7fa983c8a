# Machining Tolerance Planner
Finds an inexpensive set of part tolerances that lets an assembly fit, and shows how much of the
predicted yield depends on assuming a bell curve.

Building needs Python 3.11 or later and a C compiler. Keep the `.foreign` folder beside the program.

    stet build -o tmp/tolplan
    tmp/tolplan samples/gearbox.json

That prints:

    Gearbox shaft end play
    Clearance 0.05 to 0.33 mm, average gap 0.19 mm, target yield 99.73%

    This plan meets the target, and is proved to be the cheapest that does.
    Tightening gave a cost of 45.90, swaps 45.90, and an exhaustive search 45.90.

    Dimension       Nominal  Tolerance  Process     Cost  Variance
    housing depth        92  ±0.075     mill       14.00     33.2%
    cover spigot          4  ±0.03      fine turn   4.60      5.3%
    front bearing        15  +0/-0.12   purchased   6.40     17.2%
    shaft shoulder       22  ±0.03      fine turn   7.60      5.3%
    gear hub             28  ±0.06      turn        4.00     21.3%
    spacer             7.93  ±0.01      grind       2.90      0.5%
    rear bearing         15  +0/-0.12   purchased   6.40     17.2%

    Total cost                      45.90
    Yield on a bell curve       99.87496%  about 1,251 in a million don't fit
    Floor for any distribution  90.39795%  at most 96,021 in a million don't fit

    9.47701 points of the yield depend on assuming a bell curve.
    Without it, the target isn't assured.

samples/valve.json shows a target that's out of reach. A file named `-` is standard input. The exit
code is 0 for a plan, 1 if the target is out of reach, 2 for bad input, and 3 if Python or the output
failed.

## Describing a stack
```json
{
  "name": "Pulley end play",
  "unit": "mm",
  "clearance": {"min": 0.17, "max": 0.35},
  "target_yield": 99.73,
  "processes": [
    {"name": "turn", "sigma": 0.03},
    {"name": "grind", "sigma": 0.004, "tightest": 0.02}
  ],
  "dimensions": [
    {"name": "shaft", "nominal": 15.2, "effect": "opens", "costs": {"turn": 2, "grind": 6.5}},
    {"name": "bearing", "nominal": 15, "effect": "closes",
     "purchased": {"plus": 0, "minus": 0.12, "sigma": 0.02, "cost": 4}}
  ]
}
```
- The gap is the sum of the dimensions whose `effect` is `opens`, less those whose effect is `closes`.
- `unit` is only a label.
- `target_yield` is a percentage, above 50 and below 100.
- A process's `sigma` is its standard deviation. Its tolerance is ±3 sigma, or ±`tightest` if you give
  that and it's wider.
- `costs` lists the processes that can make a dimension, each with its price for that dimension.
- A `purchased` part has its supplier's `plus` and `minus`, and is taken to average the middle of
  them. Its `cost` may be left out. So may its `sigma`, which is then a sixth of the band.
- Lengths have up to six decimal places and reach 1,000,000. Costs have two and reach 1,000,000,000.

Both yields assume that the parts are independent, that the sigmas are right, and that each process
is centered on its nominal.

## How it searches
Python's `statistics.NormalDist`, in a sandbox with no network and none of your files, gives the normal
yields. From those the planner finds the *budget*: the most variance that still meets the target. It
starts with the cheapest processes, tightens whichever dimension buys the most yield for the money
until it's within the budget, and then looks for cheaper swaps. Last, an exhaustive search either
confirms that plan or finds the cheapest.

That search stops after `--proof-limit` partial plans, ten million by default, which can take 500 MB.
The report then says that a cheaper plan may exist. With five processes for each dimension, a stack
of 500 is settled in about a second, and one of 3,500 gets an unproved plan in about a minute.

## What's proved, checked and tested
**Proved,** for any stack as it was read, and whatever Python answers:
- Each made dimension gets one of its own processes, at its price, and a tolerance no tighter than
  three sigmas or that process's `tightest`.
- Each purchased part keeps its supplier's tolerance.
- The total cost and variance are the sums of the dimensions'.
- If the exhaustive search finishes, no combination within the budget costs less than its plan. Only
  then is a plan called cheapest.
- The target is called out of reach only if no combination is within the budget. The dimension that's
  named then varies at least as much, at its best, as any other does at its best.
- The floor is Chebyshev's bound for the nearer limit, rounded down, given the average gap.

**Checked on every run,** with no report if the check fails:
- Each yield from Python is a probability, and isn't below its floor.
- The final plan's own yield meets the target, or misses it if it's called out of reach.
- The plan that the exhaustive search traces back has the cost that it found, and is within the budget.

**Only tested:** reading the file, working out the average gap, Python's probabilities and the budget
that comes from them, the order of tightening and swaps, that a run ends, and printing the report. The
floor can't catch a yield that's too high. Small stacks are compared with trying every combination:
1,500 inside the program, and 120 through its printed reports.
