Gearbox shaft end play
Clearance 0.05 to 0.33 mm, average gap 0.19 mm, target yield 99.73%

This plan meets the target, and is proved to be the cheapest that does.
Tightening gave a cost of 43.80, swaps 43.80, and an exhaustive search 43.80.

Dimension       Nominal  Tolerance  Process     Cost  Variance
housing depth        92  ±0.075     mill       14.00     28.2%
cover spigot          4  ±0.03      fine turn   4.60      4.4%
front bearing        15  +0/-0.12   purchased   6.40     15.5%
shaft shoulder       22  ±0.06      turn        5.50     18.0%
gear hub             28  ±0.06      turn        4.00     18.0%
spacer             7.93  ±0.01      grind       2.90      0.4%
rear bearing         15  +0/-0.12   purchased   6.40     15.5%

Total cost                      43.80
Yield on a bell curve       99.77943%  about 2,206 in a million don't fit
Floor for any distribution  89.32765%  at most 106,724 in a million don't fit

10.45178 points of the yield depend on assuming a bell curve.
Without it, the target isn't assured.
Parts machined only to the tolerances shown would yield 99.72613%, so keep to the processes named.
