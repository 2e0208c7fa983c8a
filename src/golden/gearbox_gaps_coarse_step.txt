Gearbox

This plan meets every target, and is proved to be the cheapest that does.

Dimension       Nominal  Tolerance  Process     Cost
housing depth        92  ±0.075     mill       14.00
cover spigot          4  ±0.06      turn        3.20
front bearing        15  +0/-0.12   purchased   6.40
shaft shoulder       22  ±0.06      turn        5.50
gear hub             28  ±0.015     grind       9.50
spacer             7.93  ±0.015     grind       2.90
rear bearing         15  +0/-0.12   purchased   6.40
wall rib           36.5  ±0.075     mill        3.00
circlip groove    51.02  ±0.03      fine turn   3.80

Total cost  54.70

Gap 1 of 3: end play
Clearance 0.05 to 0.33 mm, average gap 0.19 mm, target yield 99.73%

Dimension       Effect  Variance
housing depth   opens      29.9%
cover spigot    closes     19.1%
front bearing   closes     15.5%
shaft shoulder  closes     19.1%
gear hub        closes      0.4%
spacer          closes      0.4%
rear bearing    closes     15.5%

Yield on a bell curve       99.77985%  about 2,202 in a million don't fit
Floor for any distribution  89.33163%  at most 106,684 in a million don't fit

10.44822 points of the yield depend on assuming a bell curve.
Without it, the target isn't assured.

Gap 2 of 3: gear to wall
Clearance 0.32 to 0.56 mm, average gap 0.44 mm, target yield 99.73%

Dimension       Effect  Variance
front bearing   opens      24.0%
shaft shoulder  opens      29.7%
wall rib        closes     46.3%

Yield on a bell curve       99.89138%  about 1,087 in a million don't fit
Floor for any distribution  90.63194%  at most 93,681 in a million don't fit

9.25944 points of the yield depend on assuming a bell curve.
Without it, the target isn't assured.

Gap 3 of 3: circlip play
Clearance 0.08 to 0.22 mm, average gap 0.15 mm, target yield 99.9%

Dimension       Effect  Variance
gear hub        closes      2.0%
spacer          closes      2.0%
rear bearing    closes     73.3%
circlip groove  opens      22.6%

Yield on a bell curve       99.91301%  about 870 in a million don't fit
Floor for any distribution  90.97959%  at most 90,205 in a million don't fit

8.93342 points of the yield depend on assuming a bell curve.
Without it, the target isn't assured.
Parts machined only to the tolerances shown would yield 99.86964%, so keep to the processes named.

All gaps at once, at worst
Yield on a bell curve       99.58424%  at most 4,158 in a million don't fit
Floor for any distribution  70.94316%  at most 290,569 in a million don't fit
