Shim
Clearance -0.1 to 0.1 mm, average gap 0 mm, target yield 84%

This plan meets the target, and is proved to be the cheapest that does.
Tightening gave a cost of 0.00, swaps 0.00, and an exhaustive search 0.00.

Dimension  Nominal  Tolerance  Process     Cost  Variance
shim             0  ±0.12      purchased*  0.00    100.0%
* No sigma was given. Both yields below assume a sixth of the tolerance band.

Total cost                       0.00
Yield on a bell curve       98.75806%  about 12,420 in a million don't fit
Floor for any distribution  84.00000%  at most 160,000 in a million don't fit

14.75806 points of the yield depend on assuming a bell curve.
Without it, the target isn't assured until the sigmas marked * are measured.
