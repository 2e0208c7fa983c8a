Pulley

This plan meets every target, and is proved to be the cheapest that does.

Dimension  Nominal  Tolerance  Process    Cost
shaft         15.2  ±0.09      turn       2.00
bearing         15  +0/-0.12   purchased  4.00

Total cost  6.00

Gap 1 of 1: end play
Clearance 0.17 to 0.35 mm, average gap 0.26 mm, target yield 90%

Dimension  Effect  Variance
shaft      opens      69.2%
bearing    closes     30.8%

Yield on a bell curve       98.74450%  about 12,555 in a million don't fit
Floor for any distribution  83.95061%  at most 160,494 in a million don't fit

14.79389 points of the yield depend on assuming a bell curve.
Without it, the target isn't assured.

All gaps at once, at worst
Yield on a bell curve       98.74450%  at most 12,555 in a million don't fit
Floor for any distribution  83.95061%  at most 160,494 in a million don't fit
