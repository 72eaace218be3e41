Ring order 1 2, in square form.
A path 0.5 m wide, with 0.3 m of grass between rings, needs a square lawn 6.4 m on each side.
The clearing is 2.1 m across. It all takes 21 sq m of surface and 73 m of edging.

Peg       X       Y   Tape  Walked  Way       Pivot X  Pivot Y  Inner  Outer
  1   0.000   3.200  3.200   0.000  start
  2   0.000   2.400  2.400   0.800  straight
  3   2.400   2.400  3.394   3.200  straight
  4   2.400  -2.400  3.394   8.000  straight
  5  -2.400  -2.400  3.394  12.800  straight
  6  -2.400   2.400  3.394  17.600  straight
  7  -0.800   2.400  2.530  19.200  straight
  8  -0.800   1.600  1.789  20.000  straight
  9  -1.600   1.600  2.263  20.800  straight
 10  -1.600  -1.600  2.263  24.000  straight
 11   1.600  -1.600  2.263  27.200  straight
 12   1.600   1.600  2.263  30.400  straight
 13   0.000   1.600  1.600  32.000  straight
 14   0.000   0.000  0.000  33.600  straight
