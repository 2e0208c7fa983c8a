Indexing head

This plan meets every target, and is proved to be the cheapest that does.

Dimension  Nominal  Tolerance  Process     Cost
d1               3  ±0.024     jig bore   11.21
d2              22  ±0.03      fine turn   8.14
d3              16  ±0.03      fine turn  11.11
d4              28  ±0.03      fine turn   5.72
d5              29  ±0.024     jig bore    4.51
d6               4  ±0.06      turn        5.11
d7              25  ±0.06      turn        3.90
d8               4  ±0.03      fine turn  10.09
d9              37  ±0.03      fine turn   2.96
d10             48  ±0.06      turn        7.67
d11             38  ±0.03      fine turn   7.38
d12             41  ±0.03      fine turn   6.37
d13             37  ±0.075     mill        6.63
d14              9  ±0.03      fine turn   1.92
d15             47  ±0.009     grind       4.03
d16             18  ±0.03      fine turn   5.73

Total cost  102.48

Gap 1 of 5: g1
Clearance 60.9 to 61.1 mm, average gap 61 mm, target yield 99.73%

Dimension  Effect  Variance
d1         closes      6.9%
d4         opens      10.8%
d5         closes      6.9%
d6         opens      43.1%
d11        opens      10.8%
d12        opens      10.8%
d16        closes     10.8%

Yield on a bell curve       99.89716%  about 1,029 in a million don't fit
Floor for any distribution  90.72000%  at most 92,800 in a million don't fit

9.17716 points of the yield depend on assuming a bell curve.
Without it, the target isn't assured.

Gap 2 of 5: g2
Clearance 67.9 to 68.1 mm, average gap 68 mm, target yield 99.73%

Dimension  Effect  Variance
d2         opens       9.1%
d7         closes     36.4%
d10        opens      36.4%
d12        opens       9.1%
d16        closes      9.1%

Yield on a bell curve       99.74311%  about 2,569 in a million don't fit
Floor for any distribution  89.00000%  at most 110,000 in a million don't fit

10.74311 points of the yield depend on assuming a bell curve.
Without it, the target isn't assured.

Gap 3 of 5: g3
Clearance 35.89 to 36.11 mm, average gap 36 mm, target yield 99.73%

Dimension  Effect  Variance
d1         closes      5.9%
d3         opens       9.2%
d4         closes      9.2%
d8         closes      9.2%
d13        opens      57.4%
d16        opens       9.2%

Yield on a bell curve       99.91418%  about 859 in a million don't fit
Floor for any distribution  91.00000%  at most 90,000 in a million don't fit

8.91418 points of the yield depend on assuming a bell curve.
Without it, the target isn't assured.

Gap 4 of 5: g4
Clearance 5.89 to 6.11 mm, average gap 6 mm, target yield 99.73%

Dimension  Effect  Variance
d1         opens       5.9%
d3         closes      9.2%
d4         opens       9.2%
d9         closes      9.2%
d13        opens      57.4%
d14        closes      9.2%

Yield on a bell curve       99.91418%  about 859 in a million don't fit
Floor for any distribution  91.00000%  at most 90,000 in a million don't fit

8.91418 points of the yield depend on assuming a bell curve.
Without it, the target isn't assured.

Gap 5 of 5: g5
Clearance 12.9 to 13.1 mm, average gap 13 mm, target yield 99.73%

Dimension  Effect  Variance
d5         closes      6.0%
d6         closes     37.3%
d8         opens       9.3%
d10        opens      37.3%
d12        opens       9.3%
d15        closes      0.8%

Yield on a bell curve       99.77329%  about 2,268 in a million don't fit
Floor for any distribution  89.27000%  at most 107,300 in a million don't fit

10.50329 points of the yield depend on assuming a bell curve.
Without it, the target isn't assured.

All gaps at once, at worst
Yield on a bell curve       99.24192%  at most 7,581 in a million don't fit
Floor for any distribution  50.99000%  at most 490,100 in a million don't fit
