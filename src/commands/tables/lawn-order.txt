Ring order 3 2 1 4, in round form.
A path 0.71 m wide, with 0.3 m of grass between rings, needs a lawn 12.2 m across.
The clearing is 2.73 m across. It all takes 67 sq m of surface and 179 m of edging.

Peg       X      Y   Tape  Walked  Way       Pivot X  Pivot Y  Inner  Outer
  1   0.000  6.060  6.060   0.000  start
  2   0.000  4.285  4.285   1.775  straight
  3   1.010  2.857  3.030   3.640  right       1.515    4.285  1.160  1.870
  4  -2.164  2.121  3.030  19.238  left        0.000    0.000  2.675  3.385
  5  -2.886  2.827  4.040  20.824  right      -2.525    2.474  0.150  0.860
  6   1.347  3.809  4.040  41.621  right       0.000    0.000  3.685  4.395
  7   1.683  4.761  5.050  43.207  left        1.515    4.285  0.150  0.860
  8  -3.607  3.534  5.050  69.204  left        0.000    0.000  4.695  5.405
  9  -1.443  1.414  2.020  73.963  left       -2.525    2.474  1.160  1.870
 10   0.673  1.904  2.020  84.361  right       0.000    0.000  1.665  2.375
 11   0.000  1.428  1.428  85.326  right       0.505    1.428  0.150  0.860
 12   0.000  0.000  0.000  86.755  straight
