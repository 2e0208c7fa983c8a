Pulley end play
Clearance 0.17 to 0.35 mm, average gap 0.26 mm, target yield 99%

This plan meets the target, and is proved to be the cheapest that does.
Tightening gave a cost of 7.20, swaps 7.20, and an exhaustive search 7.20.

Dimension  Nominal  Tolerance  Process    Cost  Variance
shaft       17.203  ±0.075     turn       2.00     60.0%
washer       2.003  ±0.018     grind      1.20      1.5%
bearing         15  +0/-0.12   purchased  4.00     38.4%

Total cost                       7.20
Yield on a bell curve       99.47200%  about 5,280 in a million don't fit
Floor for any distribution  87.14814%  at most 128,519 in a million don't fit

12.32386 points of the yield depend on assuming a bell curve.
Without it, the target isn't assured.
