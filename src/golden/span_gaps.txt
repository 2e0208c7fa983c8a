Span

This plan meets every target, but a cheaper one may exist.
One that costs less is within a billionth of a point of a target, which is too close to call.

Dimension  Nominal  Tolerance  Process  Cost
beam             0  ±3         grind    9.00

Total cost  9.00

Gap 1 of 1: Span
Clearance -195996.398453 to 195996.398454 mm, average gap 0 mm, target yield 95%

Dimension  Effect  Variance
beam       opens     100.0%

Yield on a bell curve       100.00000%  about 0 in a million don't fit
Floor for any distribution   99.99999%  at most 1 in a million don't fit

0.00001 points of the yield depend on assuming a bell curve.
The target is met even without it, if the parts are independent.

All gaps at once, at worst
Yield on a bell curve       100.00000%  at most 0 in a million don't fit
Floor for any distribution   99.99999%  at most 1 in a million don't fit
