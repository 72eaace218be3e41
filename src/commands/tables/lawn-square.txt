Ring order 3 2 1 4 7 6 5, in square form.
A path 0.53 m wide, with 0.3 m of grass between rings, needs a square lawn 15.0 m on each side.
The clearing is 2.19 m across. It all takes 129 sq m of surface and 475 m of edging.

Peg       X       Y   Tape   Walked  Way       Pivot X  Pivot Y  Inner  Outer
  1  -0.830   7.470  7.516    0.000  start
  2  -0.830   4.980  5.049    2.490  straight
  3  -4.980   4.980  7.043    6.640  straight
  4  -4.980  -4.980  7.043   16.600  straight
  5   4.980  -4.980  7.043   26.560  straight
  6   4.980   4.980  7.043   36.520  straight
  7   0.830   4.980  5.049   40.670  straight
  8   0.830   5.810  5.869   41.500  straight
  9   5.810   5.810  8.217   46.480  straight
 10   5.810  -5.810  8.217   58.100  straight
 11  -5.810  -5.810  8.217   69.720  straight
 12  -5.810   5.810  8.217   81.340  straight
 13  -1.660   5.810  6.042   85.490  straight
 14  -1.660   6.640  6.844   86.320  straight
 15  -6.640   6.640  9.390   91.300  straight
 16  -6.640  -6.640  9.390  104.580  straight
 17   6.640  -6.640  9.390  117.860  straight
 18   6.640   6.640  9.390  131.140  straight
 19   0.000   6.640  6.640  137.780  straight
 20   0.000   4.150  4.150  140.270  straight
 21   4.150   4.150  5.869  144.420  straight
 22   4.150  -4.150  5.869  152.720  straight
 23  -4.150  -4.150  5.869  161.020  straight
 24  -4.150   4.150  5.869  169.320  straight
 25  -0.830   4.150  4.232  172.640  straight
 26  -0.830   1.660  1.856  175.130  straight
 27  -1.660   1.660  2.348  175.960  straight
 28  -1.660  -1.660  2.348  179.280  straight
 29   1.660  -1.660  2.348  182.600  straight
 30   1.660   1.660  2.348  185.920  straight
 31   0.830   1.660  1.856  186.750  straight
 32   0.830   2.490  2.625  187.580  straight
 33   2.490   2.490  3.521  189.240  straight
 34   2.490  -2.490  3.521  194.220  straight
 35  -2.490  -2.490  3.521  199.200  straight
 36  -2.490   2.490  3.521  204.180  straight
 37  -1.660   2.490  2.993  205.010  straight
 38  -1.660   3.320  3.712  205.840  straight
 39  -3.320   3.320  4.695  207.500  straight
 40  -3.320  -3.320  4.695  214.140  straight
 41   3.320  -3.320  4.695  220.780  straight
 42   3.320   3.320  4.695  227.420  straight
 43   0.000   3.320  3.320  230.740  straight
 44   0.000   0.000  0.000  234.060  straight
