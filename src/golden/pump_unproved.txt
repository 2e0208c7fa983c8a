Pump rotor end float
Clearance 0.13 to 0.27 mm, average gap 0.2 mm, target yield 99.73%

This plan meets the target, but a cheaper one may exist.
Tightening gave a cost of 37.40, swaps 35.60. The exhaustive search stopped at its --proof-limit.

Dimension     Nominal  Tolerance  Process     Cost  Variance
housing bore       60  ±0.01      grind       4.20      1.7%
sleeve             22  ±0.01      grind       8.00      1.7%
rotor              18  ±0.01      grind       4.10      1.7%
collar             12  ±0.03      fine turn  12.90     19.0%
washer            7.8  ±0.06      turn        6.40     75.9%

Total cost                      35.60
Yield on a bell curve       99.77058%  about 2,295 in a million don't fit
Floor for any distribution  89.24489%  at most 107,552 in a million don't fit

10.52569 points of the yield depend on assuming a bell curve.
Without it, the target isn't assured.
