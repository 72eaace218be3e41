Ring order 3 2 1, in round form.
A path 20 m wide, with 80 m of grass between rings, needs a lawn 1000.0 m across.
The clearing is 220 m across. It all takes 147158 sq m of surface and 11586 m of edging.

Peg         X        Y     Tape    Walked  Way        Pivot X  Pivot Y    Inner    Outer
  1  -100.000  489.898  500.000     0.000  start
  2  -100.000  244.949  264.575   244.949  straight
  3  -142.857  139.971  200.000   361.228  left      -250.000  244.949  140.000  160.000
  4   120.000  160.000  200.000  1330.044  right        0.000    0.000  190.000  210.000
  5   180.000  240.000  300.000  1487.124  left       150.000  200.000   40.000   60.000
  6  -214.286  209.956  300.000  2940.348  left         0.000    0.000  290.000  310.000
  7  -285.714  279.942  400.000  3097.428  right     -250.000  244.949   40.000   60.000
  8   240.000  320.000  400.000  5035.060  right        0.000    0.000  390.000  410.000
  9     0.000  200.000  200.000  5367.205  right      150.000  200.000  140.000  160.000
 10     0.000    0.000    0.000  5567.205  straight
