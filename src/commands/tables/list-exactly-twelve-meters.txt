2 designs found, 0 reversed duplicates set aside, 2 left.
A path 0.8 m wide, with 0.4 m of grass between rings, needs a lawn 12.0 m across.
The square form needs a square lawn of that size.

Rank  Ring order  Rhythm   Round  Square  Features
   1  3 2 1           80  66.8 m  88.8 m  early-center late-edge deep-entry far-finish gentle symmetric
   2  1 2 3           30  68.5 m  88.8 m  gentle symmetric
