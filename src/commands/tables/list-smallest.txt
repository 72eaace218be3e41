1 design found, 0 reversed duplicates set aside, 1 left.
A path 0.001 m wide, with 0.001 m of grass between rings, needs a lawn 0.1 m across.
The square form needs a square lawn of that size.

Rank  Ring order  Rhythm  Round  Square  Features
   1  1               30  0.0 m   0.0 m  early-center late-edge gentle symmetric
