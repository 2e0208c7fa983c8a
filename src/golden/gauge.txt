Gauge
Clearance 0.1 to 0.2 mm, average gap 0 mm, target yield 99%

THE TARGET IS OUT OF REACH with these processes and parts.
The average gap isn't inside the clearance, and no tolerance can mend that.
Changing a nominal size to widen the gap by 0.15 mm would center it.
Below is the tightest that the shop can do. It isn't a plan to work to.

Dimension  Nominal  Tolerance  Process    Cost  Variance
slot            10  ±0         purchased  0.00         -
block           10  ±0         purchased  0.00         -

Total cost                      0.00
Yield on a bell curve       0.00000%  about 1,000,000 in a million don't fit
Floor for any distribution  0.00000%  at most 1,000,000 in a million don't fit

0.00000 points of the yield depend on assuming a bell curve.
