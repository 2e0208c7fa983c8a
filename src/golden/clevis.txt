Clevis
Clearance 0.1 to 0.16 mm, average gap 0.14 mm, target yield 99.73%

THE TARGET IS OUT OF REACH with these processes and parts.
Most responsible for the spread: left cheek, with 47.8% of the variance.
Its best process, fine turn, is already in use.
Changing a nominal size to narrow the gap by 0.01 mm would center it.
Below is the tightest that the shop can do. It isn't a plan to work to.

Dimension    Nominal  Tolerance  Process    Cost  Variance
slot           12.14  ±0.01      grind      6.00      4.3%
left cheek         6  ±0.03      fine turn  2.50     47.8%
right cheek        6  ±0.03      fine turn  2.50     47.8%

Total cost                      11.00
Yield on a bell curve       91.39033%  about 86,097 in a million don't fit
Floor for any distribution  47.75000%  at most 522,500 in a million don't fit

43.64033 points of the yield depend on assuming a bell curve.
