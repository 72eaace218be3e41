Ring order 3 2 1 4, in round form.
A path 1.2 m wide, with 0.4 m of grass between rings, needs a lawn 19.2 m across.
The clearing is 4.4 m across. It all takes 178 sq m of surface and 284 m of edging.

Peg       X      Y   Tape   Walked  Way       Pivot X  Pivot Y  Inner  Outer
  1   0.000  9.600  9.600    0.000  start
  2   0.000  6.788  6.788    2.812  straight
  3   1.600  4.525  4.800    5.766  right       2.400    6.788  1.800  3.000
  4  -3.429  3.359  4.800   30.475  left        0.000    0.000  4.200  5.400
  5  -4.571  4.479  6.400   32.989  right      -4.000    3.919  0.200  1.400
  6   2.133  6.034  6.400   65.934  right       0.000    0.000  5.800  7.000
  7   2.667  7.542  8.000   68.447  left        2.400    6.788  0.200  1.400
  8  -5.714  5.599  8.000  109.629  left        0.000    0.000  7.400  8.600
  9  -2.286  2.240  3.200  117.169  left       -4.000    3.919  1.800  3.000
 10   1.067  3.017  3.200  133.642  right       0.000    0.000  2.600  3.800
 11   0.000  2.263  2.263  135.170  right       0.800    2.263  0.200  1.400
 12   0.000  0.000  0.000  137.433  straight
