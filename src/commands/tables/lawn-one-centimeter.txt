1 design found, 0 reversed duplicates set aside, 1 left.
A path 0.01 m wide, with 0.3 m of grass between rings, needs a lawn 1.9 m across.
The square form needs a square lawn of that size.

Rank  Ring order  Rhythm  Round  Square  Features
   1  1               30  4.4 m   5.6 m  early-center late-edge gentle symmetric
