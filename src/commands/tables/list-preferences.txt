8 designs found, 2 reversed duplicates set aside, 6 left.
A path 0.6 m wide, with 0.3 m of grass between rings, needs a lawn 12.6 m across.
The square form needs a square lawn of that size.

Rank  Ring order  Rhythm    Round   Square  Features
   1  1 4 3 2 5       70  110.3 m  145.8 m  gentle symmetric
   2  5 2 3 4 1       70  106.8 m  145.8 m  early-center late-edge deep-entry far-finish symmetric
   3  5 4 1 2 3       66  109.4 m  145.8 m  early-center deep-entry far-finish
   4  1 2 5 4 3       62  110.1 m  145.8 m  far-finish gentle
   5  5 4 3 2 1       58  111.6 m  145.8 m  early-center late-edge deep-entry far-finish symmetric
   6  1 2 3 4 5       30  112.7 m  145.8 m  gentle symmetric
