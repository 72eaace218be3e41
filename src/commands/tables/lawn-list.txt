42 designs found, 16 reversed duplicates set aside, 26 left.
A path 0.53 m wide, with 0.3 m of grass between rings, needs a lawn 15.0 m across.
The square form needs a square lawn of that size.

Rank  Ring order     Rhythm    Round   Square  Features
   1  3 2 1 4 7 6 5     100  178.1 m  234.1 m  deep-entry far-finish gentle symmetric
   2  1 6 3 4 5 2 7      88  174.4 m  234.1 m  symmetric
   3  1 2 7 4 5 6 3      78  173.6 m  234.1 m  early-center far-finish
   4  3 6 5 4 7 2 1      77  172.3 m  234.1 m  late-edge deep-entry far-finish
   5  5 4 3 6 7 2 1      77  173.7 m  234.1 m  late-edge deep-entry far-finish
   6  7 6 3 4 5 2 1      76  176.9 m  234.1 m  early-center late-edge deep-entry far-finish symmetric
   7  5 6 7 2 3 4 1      75  177.5 m  234.1 m  early-center late-edge deep-entry far-finish
   8  1 4 3 2 7 6 5      74  178.7 m  234.1 m  far-finish
   9  5 6 7 4 1 2 3      71  176.6 m  234.1 m  early-center late-edge deep-entry far-finish symmetric
  10  7 4 5 6 3 2 1      71  177.2 m  234.1 m  early-center late-edge deep-entry far-finish
  11  7 2 3 4 5 6 1      68  177.4 m  234.1 m  early-center late-edge deep-entry far-finish symmetric
  12  7 2 5 4 3 6 1      61  168.3 m  234.1 m  early-center late-edge deep-entry far-finish symmetric
  13  3 4 7 6 5 2 1      60  177.4 m  234.1 m  early-center late-edge deep-entry far-finish
  14  7 2 3 6 5 4 1      59  172.5 m  234.1 m  early-center late-edge deep-entry far-finish
  15  1 2 7 6 3 4 5      56  176.0 m  234.1 m  early-center far-finish
  16  1 4 5 6 3 2 7      55  176.2 m  234.1 m
  17  1 2 5 6 7 4 3      54  177.1 m  234.1 m  far-finish
  18  3 4 5 6 7 2 1      54  178.7 m  234.1 m  late-edge deep-entry far-finish
  19  5 6 7 4 3 2 1      54  179.1 m  234.1 m  early-center late-edge deep-entry far-finish
  20  1 2 3 6 5 4 7      53  179.2 m  234.1 m  gentle
  21  1 2 5 4 3 6 7      53  179.7 m  234.1 m  gentle symmetric
  22  1 6 5 4 3 2 7      53  179.6 m  234.1 m  symmetric
  23  1 2 3 4 7 6 5      52  179.0 m  234.1 m  far-finish gentle
  24  1 2 7 6 5 4 3      52  179.6 m  234.1 m  early-center far-finish
  25  7 6 5 4 3 2 1      49  180.4 m  234.1 m  early-center late-edge deep-entry far-finish symmetric
  26  1 2 3 4 5 6 7      30  181.4 m  234.1 m  gentle symmetric
