Ring order 1, in round form.
A path 0.6 m wide, with 0.3 m of grass between rings, needs a lawn 5.4 m across.
The clearing is 2.4 m across. It all takes 12 sq m of surface and 31 m of edging.

Peg       X      Y   Tape  Walked  Way       Pivot X  Pivot Y  Inner  Outer
  1  -0.900  2.546  2.700   0.000  start
  2  -0.900  1.800  2.012   0.746  straight
  3  -1.080  1.440  1.800   1.163  left       -1.350    1.800  0.150  0.750
  4   0.600  1.697  1.800  10.703  right       0.000    0.000  1.500  2.100
  5   0.000  1.273  1.273  11.562  right       0.450    1.273  0.150  0.750
  6   0.000  0.000  0.000  12.835  straight
