Span
Clearance -195996.398453 to 195996.398454 mm, average gap 0 mm, target yield 95%

THE TARGET IS TOO CLOSE TO CALL. The best yield is within a billionth of a point of it.
Most responsible for the spread: beam, with 100.0% of the variance.
Its best process, turn, is already in use.
Changing a nominal size to widen the gap by 0.0000005 mm would center it.
Below is the tightest that the shop can do. It isn't a plan to work to.

Dimension  Nominal  Tolerance  Process  Cost  Variance
beam             0  ±300000    turn     1.00    100.0%

Total cost                       1.00
Yield on a bell curve       94.99999%  about 50,001 in a million don't fit
Floor for any distribution  73.96822%  at most 260,318 in a million don't fit

21.03177 points of the yield depend on assuming a bell curve.
