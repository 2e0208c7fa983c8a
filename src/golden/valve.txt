Valve poppet travel
Clearance 0.01 to 0.02 in, average gap 0.014 in, target yield 99.9%

THE TARGET IS OUT OF REACH with these processes and parts.
Most responsible for the spread: rubber seal, with 98.0% of the variance.
It's purchased, so only a different part can improve it.
Changing a nominal size to widen the gap by 0.001 in would center it.
Below is the tightest that the shop can do. It isn't a plan to work to.

Dimension        Nominal  Tolerance  Process      Cost  Variance
body bore depth     1.25  ±0.0006    grind       15.00      1.0%
seat                0.25  ±0.0001    lap         11.00      0.0%
rubber seal        0.062  ±0.006     purchased*   0.35     98.0%
poppet             0.924  ±0.0006    grind        7.00      1.0%
* No sigma was given. Both yields below assume a sixth of the tolerance band.

Total cost                      33.35
Yield on a bell curve       97.46641%  about 25,336 in a million don't fit
Floor for any distribution  74.49437%  at most 255,057 in a million don't fit

22.97204 points of the yield depend on assuming a bell curve.
