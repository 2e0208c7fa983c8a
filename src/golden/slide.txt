Slide

THE TARGET IS OUT OF REACH with these processes and parts.
Below is the tightest that the shop can do. It isn't a plan to work to.

Dimension  Nominal  Tolerance   Process     Cost
slot             1  ±0.0006     grind      12.00
tongue       1.002  ±0.0006     grind       9.00
key          0.999  +0/-0.0006  purchased   0.00

Total cost  21.00

Gap 1 of 3: side play
Clearance 0.001 to 0.005 in, average gap -0.002 in, target yield 99%

THIS GAP'S TARGET IS OUT OF REACH.
The average gap isn't inside the clearance, and no tolerance can mend that.
Most responsible for the spread: slot, with 50.0% of the variance.
Check the nominal sizes before changing any part or process.
Changing a nominal size to widen the gap by 0.005 in would center it.
Machined dimensions that are in no other gap: none.

Dimension  Effect  Variance
slot       opens      50.0%
tongue     closes     50.0%

Yield on a bell curve       0.00000%  about 1,000,000 in a million don't fit
Floor for any distribution  0.00000%  at most 1,000,000 in a million don't fit

0.00000 points of the yield depend on assuming a bell curve.

Gap 2 of 3: key step
Clearance -0.0038 to -0.0028 in, average gap -0.0033 in, target yield 99%

THIS GAP'S TARGET IS OUT OF REACH.
Most responsible for the spread: tongue, with 80.0% of the variance.
Its best process, grind, is already in use.

Dimension  Effect  Variance
tongue     closes     80.0%
key        opens      20.0%

Yield on a bell curve       97.46526%  about 25,348 in a million don't fit
Floor for any distribution  80.00000%  at most 200,000 in a million don't fit

17.46526 points of the yield depend on assuming a bell curve.

Gap 3 of 3: slot width
Clearance 0.997 to 1.003 in, average gap 1 in, target yield 99%

Dimension  Effect  Variance
slot       opens     100.0%

Yield on a bell curve       100.00000%  about 0 in a million don't fit
Floor for any distribution   99.55555%  at most 4,445 in a million don't fit

0.44445 points of the yield depend on assuming a bell curve.
The target is met even without it, if the parts are independent.

All gaps at once, at worst
Yield on a bell curve       0.00000%  at most 1,000,000 in a million don't fit
Floor for any distribution  0.00000%  at most 1,000,000 in a million don't fit
