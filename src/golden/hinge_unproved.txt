Hinge

This plan meets every target, but a cheaper one may exist.
The exhaustive search stopped at its --proof-limit.

Dimension  Nominal  Tolerance  Process    Cost
fork          20.2  ±0.01      grind      7.00
tongue          20  ±0.06      turn       2.00
pin           20.5  +0/-0.1    purchased  0.80

Total cost  9.80

Gap 1 of 2: side play
Clearance 0.13 to 0.27 mm, average gap 0.2 mm, target yield 99.73%

Dimension  Effect  Variance
fork       opens       2.2%
tongue     closes     97.8%

Yield on a bell curve       99.94623%  about 538 in a million don't fit
Floor for any distribution  91.65306%  at most 83,470 in a million don't fit

8.29317 points of the yield depend on assuming a bell curve.
Without it, the target isn't assured.

Gap 2 of 2: pin standout
Clearance 0.1 to 0.4 mm, average gap 0.25 mm, target yield 99%

Dimension  Effect  Variance
fork       closes      8.3%
pin        opens      91.7%

Yield on a bell curve       100.00000%  about 0 in a million don't fit
Floor for any distribution   99.51555%  at most 4,845 in a million don't fit

0.48445 points of the yield depend on assuming a bell curve.
The target is met even without it, if the parts are independent.

All gaps at once, at worst
Yield on a bell curve       99.94623%  at most 538 in a million don't fit
Floor for any distribution  91.16861%  at most 88,314 in a million don't fit
