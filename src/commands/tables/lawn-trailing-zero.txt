3 designs found, 2 without a required feature, 0 reversed duplicates set aside, 1 left.
A path 0.96 m wide, with 0.3 m of grass between rings, needs a lawn 15.2 m across.
The square form needs a square lawn of that size.

Rank  Ring order  Rhythm    Round   Square  Features
   1  3 2 1 4         77  108.2 m  143.6 m  late-edge deep-entry gentle
