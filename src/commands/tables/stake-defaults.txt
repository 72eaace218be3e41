Ring order 3 2 1 4 7 6 5, in round form.
A path 0.6 m wide, with 0.3 m of grass between rings, needs a lawn 16.2 m across.
The clearing is 2.4 m across. It all takes 120 sq m of surface and 391 m of edging.

Peg       X      Y   Tape   Walked  Way       Pivot X  Pivot Y  Inner  Outer
  1  -0.900  8.050  8.100    0.000  start
  2  -0.900  6.364  6.427    1.686  straight
  3  -1.800  5.091  5.400    3.348  left       -2.250    6.364  1.050  1.650
  4   1.246  5.254  5.400   34.184  right       0.000    0.000  5.100  5.700
  5   1.454  6.130  6.300   35.598  left        1.350    5.692  0.150  0.750
  6  -2.100  5.940  6.300   71.574  left        0.000    0.000  6.000  6.600
  7  -2.400  6.788  7.200   72.988  right      -2.250    6.364  0.150  0.750
  8   1.662  7.006  7.200  114.103  right       0.000    0.000  6.900  7.500
  9   1.038  4.379  4.500  118.344  right       1.350    5.692  1.050  1.650
 10  -3.214  3.149  4.500  141.991  left        0.000    0.000  4.200  4.800
 11  -1.286  1.260  1.800  146.232  left       -2.250    2.205  1.050  1.650
 12   1.080  1.440  1.800  154.951  right       0.000    0.000  1.500  2.100
 13   1.620  2.160  2.700  156.365  left        1.350    1.800  0.150  0.750
 14  -1.929  1.890  2.700  169.444  left        0.000    0.000  2.400  3.000
 15  -2.571  2.519  3.600  170.858  right      -2.250    2.205  0.150  0.750
 16   2.160  2.880  3.600  188.296  right       0.000    0.000  3.300  3.900
 17   0.000  1.800  1.800  191.285  right       1.350    1.800  1.050  1.650
 18   0.000  0.000  0.000  193.085  straight
