Fixture

This plan meets every target, and is proved to be the cheapest that does.

Dimension    Nominal  Tolerance  Process     Cost
slot              20  ±0.075     mill        4.00
pad             19.5  ±0.12      purchased*  0.50
gauge block     19.8  ±0         purchased*  0.00
* No sigma was given. Both yields below assume a sixth of the tolerance band.

Total cost  4.50

Gap 1 of 3: pad play
Clearance 0.2 to 0.8 mm, average gap 0.5 mm, target yield 95%

Dimension  Effect  Variance
slot       opens      28.1%
pad        closes     71.9%

Yield on a bell curve       99.99999%  about 1 in a million don't fit
Floor for any distribution  97.52777%  at most 24,723 in a million don't fit

2.47222 points of the yield depend on assuming a bell curve.
Without it, the target isn't assured until the sigmas marked * are measured.

Gap 2 of 3: gauge play
Clearance 0.08 to 0.32 mm, average gap 0.2 mm, target yield 95%

Dimension    Effect  Variance
slot         opens     100.0%
gauge block  closes      0.0%

Yield on a bell curve       99.99984%  about 2 in a million don't fit
Floor for any distribution  95.65972%  at most 43,403 in a million don't fit

4.34012 points of the yield depend on assuming a bell curve.
The target is met even without it, if the parts are independent.

Gap 3 of 3: pad step
Clearance 0.19 to 0.41 mm, average gap 0.3 mm, target yield 95%

Dimension    Effect  Variance
pad          closes    100.0%
gauge block  opens       0.0%

Yield on a bell curve       99.40404%  about 5,960 in a million don't fit
Floor for any distribution  86.77685%  at most 132,232 in a million don't fit

12.62719 points of the yield depend on assuming a bell curve.
Without it, the target isn't assured.

All gaps at once, at worst
Yield on a bell curve       99.40387%  at most 5,962 in a million don't fit
Floor for any distribution  79.96434%  at most 200,357 in a million don't fit
