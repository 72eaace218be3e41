8 designs found, 3 without a required feature, 1 reversed duplicate set aside, 4 left.
A path 0.7 m wide, with 0.3 m of grass between rings, needs a lawn 14.0 m across.
The square form needs a square lawn of that size.

Rank  Ring order  Rhythm    Round   Square  Features
   1  5 2 3 4 1       70  118.7 m  162.0 m  early-center late-edge deep-entry far-finish symmetric
   2  3 4 5 2 1       66  120.9 m  162.0 m  late-edge deep-entry far-finish
   3  1 2 5 4 3       62  122.4 m  162.0 m  far-finish gentle
   4  5 4 3 2 1       58  124.0 m  162.0 m  early-center late-edge deep-entry far-finish symmetric
