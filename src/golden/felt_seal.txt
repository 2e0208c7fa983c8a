Pulley

THE TARGET IS OUT OF REACH with these processes and parts.
Below is the tightest that the shop can do. It isn't a plan to work to.

Dimension  Nominal  Tolerance  Process     Cost
shaft         15.2  ±0.02      grind       6.50
bearing         15  +0/-0.12   purchased   4.00
hub           16.9  ±0.02      grind       8.00
felt seal      1.5  ±0.15      purchased*  0.30
* No sigma was given. Both yields below assume a sixth of the tolerance band.

Total cost  18.80

Gap 1 of 2: end play
Clearance 0.17 to 0.35 mm, average gap 0.26 mm, target yield 99.73%

Dimension  Effect  Variance
shaft      opens       3.8%
bearing    closes     96.2%

Yield on a bell curve       99.99897%  about 11 in a million don't fit
Floor for any distribution  94.86419%  at most 51,359 in a million don't fit

5.13478 points of the yield depend on assuming a bell curve.
Without it, the target isn't assured.

Gap 2 of 2: seal gap
Clearance 0.1 to 0.4 mm, average gap 0.2 mm, target yield 99.73%

THIS GAP'S TARGET IS OUT OF REACH.
Most responsible for the spread: felt seal, with 98.7% of the variance.
It's purchased, so only a different part can improve it.
Changing a nominal size to widen the gap by 0.05 mm would center it.
Machined dimensions that are in no other gap: hub.

Dimension  Effect  Variance
shaft      closes      0.6%
hub        opens       0.6%
felt seal  closes     98.7%

Yield on a bell curve       97.65213%  about 23,479 in a million don't fit
Floor for any distribution  74.68000%  at most 253,200 in a million don't fit

22.97213 points of the yield depend on assuming a bell curve.

All gaps at once, at worst
Yield on a bell curve       97.65110%  at most 23,489 in a million don't fit
Floor for any distribution  69.54419%  at most 304,559 in a million don't fit
