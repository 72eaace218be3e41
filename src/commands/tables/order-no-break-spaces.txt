Ring order 3 2 1 4, in round form.
A path 0.6 m wide, with 0.3 m of grass between rings, needs a lawn 10.8 m across.
The clearing is 2.4 m across. It all takes 51 sq m of surface and 160 m of edging.

Peg       X      Y   Tape  Walked  Way       Pivot X  Pivot Y  Inner  Outer
  1   0.000  5.400  5.400   0.000  start
  2   0.000  3.818  3.818   1.582  straight
  3   0.900  2.546  2.700   3.243  right       1.350    3.818  1.050  1.650
  4  -1.929  1.890  2.700  17.142  left        0.000    0.000  2.400  3.000
  5  -2.571  2.519  3.600  18.556  right      -2.250    2.205  0.150  0.750
  6   1.200  3.394  3.600  37.088  right       0.000    0.000  3.300  3.900
  7   1.500  4.243  4.500  38.502  left        1.350    3.818  0.150  0.750
  8  -3.214  3.149  4.500  61.667  left        0.000    0.000  4.200  4.800
  9  -1.286  1.260  1.800  65.908  left       -2.250    2.205  1.050  1.650
 10   0.600  1.697  1.800  75.174  right       0.000    0.000  1.500  2.100
 11   0.000  1.273  1.273  76.033  right       0.450    1.273  0.150  0.750
 12   0.000  0.000  0.000  77.306  straight
