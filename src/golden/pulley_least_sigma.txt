Pulley end play
Clearance 0.17 to 0.35 mm, average gap 0.2599995 mm, target yield 99.73%

This plan meets the target, and is proved to be the cheapest that does.
Tightening gave a cost of 10.50, swaps 10.50, and an exhaustive search 10.50.

Dimension    Nominal  Tolerance     Process     Cost  Variance
shaft           17.2  ±0.000003     grind       6.50      0.0%
bearing           15  +0/-0.12      purchased   4.00    100.0%
gauge block        1  ±0            purchased   0.00      0.0%
shim               1  +0.000001/-0  purchased*  0.00      0.0%
* No sigma was given. Both yields below assume a sixth of the tolerance band.

Total cost                      10.50
Yield on a bell curve       99.99932%  about 7 in a million don't fit
Floor for any distribution  95.06167%  at most 49,384 in a million don't fit

4.93765 points of the yield depend on assuming a bell curve.
Without it, the target isn't assured.
