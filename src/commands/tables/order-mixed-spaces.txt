Ring order 1 2 3, in square form.
A path 0.6 m wide, with 0.3 m of grass between rings, needs a square lawn 9.0 m on each side.
The clearing is 2.4 m across. It all takes 45 sq m of surface and 140 m of edging.

Peg       X       Y   Tape  Walked  Way       Pivot X  Pivot Y  Inner  Outer
  1  -0.900   4.500  4.589   0.000  start
  2  -0.900   3.600  3.711   0.900  straight
  3  -3.600   3.600  5.091   3.600  straight
  4  -3.600  -3.600  5.091  10.800  straight
  5   3.600  -3.600  5.091  18.000  straight
  6   3.600   3.600  5.091  25.200  straight
  7   0.000   3.600  3.600  28.800  straight
  8   0.000   2.700  2.700  29.700  straight
  9   2.700   2.700  3.818  32.400  straight
 10   2.700  -2.700  3.818  37.800  straight
 11  -2.700  -2.700  3.818  43.200  straight
 12  -2.700   2.700  3.818  48.600  straight
 13  -0.900   2.700  2.846  50.400  straight
 14  -0.900   1.800  2.012  51.300  straight
 15  -1.800   1.800  2.546  52.200  straight
 16  -1.800  -1.800  2.546  55.800  straight
 17   1.800  -1.800  2.546  59.400  straight
 18   1.800   1.800  2.546  63.000  straight
 19   0.000   1.800  1.800  64.800  straight
 20   0.000   0.000  0.000  66.600  straight
