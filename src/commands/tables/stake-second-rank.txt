Ring order 5 4 1 2 3, in round form.
A path 0.9 m wide, with 0.01 m of grass between rings, needs a lawn 12.8 m across.
The clearing is 2.72 m across. It all takes 105 sq m of surface and 227 m of edging.

Peg       X      Y   Tape   Walked  Way       Pivot X  Pivot Y  Inner  Outer
  1  -0.910  6.305  6.370    0.000  start
  2  -0.910  2.574  2.730    3.731  straight
  3  -1.416  1.144  1.820    5.277  left       -3.185    2.574  1.825  2.725
  4   1.092  1.456  1.820   13.919  right       0.000    0.000  1.370  2.270
  5   1.638  2.184  2.730   15.349  left        1.365    1.820  0.005  0.905
  6  -2.123  1.716  2.730   28.312  left        0.000    0.000  2.280  3.180
  7  -4.247  3.432  5.460   32.601  right      -3.185    2.574  0.915  1.815
  8   0.496  5.437  5.460   61.544  right       0.000    0.000  5.010  5.910
  9   0.414  4.531  4.550   62.974  right       0.455    4.984  0.005  0.905
 10  -3.539  2.860  4.550   87.093  left        0.000    0.000  4.100  5.000
 11  -2.831  2.288  3.640   88.523  left       -3.185    2.574  0.005  0.905
 12   2.184  2.912  3.640  105.808  right       0.000    0.000  3.190  4.090
 13   0.000  1.820  1.820  108.830  right       1.365    1.820  0.915  1.815
 14   0.000  0.000  0.000  110.650  straight
