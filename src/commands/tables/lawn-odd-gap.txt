2 designs found, 0 reversed duplicates set aside, 2 left.
A path 0.87 m wide, with 0.122 m of grass between rings, needs a lawn 10.0 m across.
The square form needs a square lawn of that size.

Rank  Ring order  Rhythm   Round  Square  Features
   1  3 2 1           80  55.2 m  73.4 m  early-center late-edge deep-entry far-finish gentle symmetric
   2  1 2 3           30  56.6 m  73.4 m  gentle symmetric
