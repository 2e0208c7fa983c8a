Gearbox shaft end play
Clearance 0.05 to 0.33 mm, average gap -71.18 mm, target yield 99.73%

THE TARGET IS OUT OF REACH with these processes and parts.
The average gap isn't inside the clearance, and no tolerance can mend that.
Most responsible for the spread: front bearing, with 43.3% of the variance.
Check the nominal sizes before changing any part or process.
Changing a nominal size to widen the gap by 71.37 mm would center it.
Below is the tightest that the shop can do. It isn't a plan to work to.

Dimension       Nominal  Tolerance  Process     Cost  Variance
housing depth        92  ±0.024     jig bore   23.50      8.6%
cover spigot          4  ±0.01      grind       8.00      1.2%
front bearing        15  +0/-0.12   purchased   6.40     43.3%
shaft shoulder       22  ±0.01      grind      12.00      1.2%
gear hub             28  ±0.01      grind       9.50      1.2%
spacer             79.3  ±0.01      grind       2.90      1.2%
rear bearing         15  +0/-0.12   purchased   6.40     43.3%

Total cost                     68.70
Yield on a bell curve       0.00000%  about 1,000,000 in a million don't fit
Floor for any distribution  0.00000%  at most 1,000,000 in a million don't fit

0.00000 points of the yield depend on assuming a bell curve.
