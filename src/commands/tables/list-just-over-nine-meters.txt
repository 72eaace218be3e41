2 designs found, 0 reversed duplicates set aside, 2 left.
A path 0.9 m wide, with 0.001 m of grass between rings, needs a lawn 9.1 m across.
The square form needs a square lawn of that size.

Rank  Ring order  Rhythm   Round  Square  Features
   1  3 2 1           80  50.2 m  66.7 m  early-center late-edge deep-entry far-finish gentle symmetric
   2  1 2 3           30  51.4 m  66.7 m  gentle symmetric
