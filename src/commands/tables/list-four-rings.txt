3 designs found, 1 reversed duplicate set aside, 2 left.
A path 0.75 m wide, with 0.25 m of grass between rings, needs a lawn 12.0 m across.
The square form needs a square lawn of that size.

Rank  Ring order  Rhythm   Round   Square  Features
   1  1 4 3 2         77  85.0 m  114.0 m  early-center far-finish gentle
   2  1 2 3 4         30  87.9 m  114.0 m  gentle symmetric
