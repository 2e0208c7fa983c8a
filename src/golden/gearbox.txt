Gearbox shaft end play
Clearance 0.05 to 0.33 mm, average gap 0.19 mm, target yield 99.73%

This plan meets the target, and is proved to be the cheapest that does.
Tightening gave a cost of 45.90, swaps 45.90, and an exhaustive search 45.90.

Dimension       Nominal  Tolerance  Process     Cost  Variance
housing depth        92  ±0.075     mill       14.00     33.2%
cover spigot          4  ±0.03      fine turn   4.60      5.3%
front bearing        15  +0/-0.12   purchased   6.40     17.2%
shaft shoulder       22  ±0.03      fine turn   7.60      5.3%
gear hub             28  ±0.06      turn        4.00     21.3%
spacer             7.93  ±0.01      grind       2.90      0.5%
rear bearing         15  +0/-0.12   purchased   6.40     17.2%

Total cost                      45.90
Yield on a bell curve       99.87496%  about 1,251 in a million don't fit
Floor for any distribution  90.39795%  at most 96,021 in a million don't fit

9.47701 points of the yield depend on assuming a bell curve.
Without it, the target isn't assured.
