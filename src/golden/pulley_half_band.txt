Pulley end play
Clearance 0.17 to 0.35 mm, average gap 0.26 mm, target yield 99.73%

THE TARGET IS OUT OF REACH with these processes and parts.
Most responsible for the spread: bearing, with 99.6% of the variance.
It's purchased, so only a different part can improve it.
Below is the tightest that the shop can do. It isn't a plan to work to.

Dimension  Nominal  Tolerance  Process    Cost  Variance
shaft         15.2  ±0.02      grind      6.50      0.4%
bearing         15  +0/-0.12   purchased  4.00     99.6%

Total cost                      10.50
Yield on a bell curve       86.55228%  about 134,478 in a million don't fit
Floor for any distribution  55.35802%  at most 446,420 in a million don't fit

31.19426 points of the yield depend on assuming a bell curve.
