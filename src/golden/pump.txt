Pump rotor end float
Clearance 0.13 to 0.27 mm, average gap 0.2 mm, target yield 99.73%

This plan meets the target, and is proved to be the cheapest that does.
Tightening gave a cost of 37.40, swaps 35.60, and an exhaustive search 35.50.

Dimension     Nominal  Tolerance  Process     Cost  Variance
housing bore       60  ±0.03      fine turn   3.10     20.0%
sleeve             22  ±0.03      fine turn   4.80     20.0%
rotor              18  ±0.03      fine turn   3.30     20.0%
collar             12  ±0.03      fine turn  12.90     20.0%
washer            7.8  ±0.03      fine turn  11.40     20.0%

Total cost                      35.50
Yield on a bell curve       99.82548%  about 1,746 in a million don't fit
Floor for any distribution  89.79591%  at most 102,041 in a million don't fit

10.02957 points of the yield depend on assuming a bell curve.
Without it, the target isn't assured.
