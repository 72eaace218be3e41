Ring order 3 2 1, in square form.
A path 0.6 m wide, with 0.121 m of grass between rings, needs a square lawn 7.3 m on each side.
The clearing is 2.042 m across. It all takes 36 sq m of surface and 113 m of edging.

Peg       X       Y   Tape  Walked  Way       Pivot X  Pivot Y  Inner  Outer
  1  -0.721   3.605  3.676   0.000  start
  2  -0.721   1.442  1.612   2.163  straight
  3  -1.442   1.442  2.039   2.884  straight
  4  -1.442  -1.442  2.039   5.768  straight
  5   1.442  -1.442  2.039   8.652  straight
  6   1.442   1.442  2.039  11.536  straight
  7   0.721   1.442  1.612  12.257  straight
  8   0.721   2.163  2.280  12.978  straight
  9   2.163   2.163  3.059  14.420  straight
 10   2.163  -2.163  3.059  18.746  straight
 11  -2.163  -2.163  3.059  23.072  straight
 12  -2.163   2.163  3.059  27.398  straight
 13  -1.442   2.163  2.600  28.119  straight
 14  -1.442   2.884  3.224  28.840  straight
 15  -2.884   2.884  4.079  30.282  straight
 16  -2.884  -2.884  4.079  36.050  straight
 17   2.884  -2.884  4.079  41.818  straight
 18   2.884   2.884  4.079  47.586  straight
 19   0.000   2.884  2.884  50.470  straight
 20   0.000   0.000  0.000  53.354  straight
