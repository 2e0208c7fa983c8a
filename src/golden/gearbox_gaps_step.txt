Gearbox

This plan meets every target, and is proved to be the cheapest that does.

Dimension       Nominal  Tolerance  Process     Cost
housing depth        92  ±0.075     mill       14.00
cover spigot          4  ±0.06      turn        3.20
front bearing        15  +0/-0.12   purchased   6.40
shaft shoulder       22  ±0.06      turn        5.50
gear hub             28  ±0.01      grind       9.50
spacer             7.93  ±0.01      grind       2.90
rear bearing         15  +0/-0.12   purchased   6.40
wall rib           36.5  ±0.075     mill        3.00
circlip groove    51.02  ±0.03      fine turn   3.80

Total cost  54.70

Gap 1 of 3: end play
Clearance 0.05 to 0.33 mm, average gap 0.19 mm, target yield 99.73%

Dimension       Effect  Variance
housing depth   opens      29.4%
cover spigot    closes     18.7%
front bearing   closes     16.1%
shaft shoulder  closes     18.7%
gear hub        closes      0.4%
spacer          closes      0.4%
rear bearing    closes     16.1%

Yield on a bell curve       99.82172%  about 1,783 in a million don't fit
Floor for any distribution  89.75494%  at most 102,451 in a million don't fit

10.06678 points of the yield depend on assuming a bell curve.
Without it, the target isn't assured.

Gap 2 of 3: gear to wall
Clearance 0.32 to 0.56 mm, average gap 0.44 mm, target yield 99.73%

Dimension       Effect  Variance
front bearing   opens      25.1%
shaft shoulder  opens      29.2%
wall rib        closes     45.7%

Yield on a bell curve       99.91621%  about 838 in a million don't fit
Floor for any distribution  91.03576%  at most 89,643 in a million don't fit

8.88045 points of the yield depend on assuming a bell curve.
Without it, the target isn't assured.

Gap 3 of 3: circlip play
Clearance 0.08 to 0.22 mm, average gap 0.15 mm, target yield 99.9%

Dimension       Effect  Variance
gear hub        closes      1.9%
spacer          closes      1.9%
rear bearing    closes     74.8%
circlip groove  opens      21.3%

Yield on a bell curve       99.92319%  about 769 in a million don't fit
Floor for any distribution  91.16367%  at most 88,364 in a million don't fit

8.75952 points of the yield depend on assuming a bell curve.
Without it, the target isn't assured.

All gaps at once, at worst
Yield on a bell curve       99.66112%  at most 3,389 in a million don't fit
Floor for any distribution  71.95437%  at most 280,457 in a million don't fit
