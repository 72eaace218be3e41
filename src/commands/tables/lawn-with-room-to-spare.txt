42 designs found, 16 reversed duplicates set aside, 26 left.
A path 0.58 m wide, with 0.3 m of grass between rings, needs a lawn 15.9 m across.
The square form needs a square lawn of that size.

Rank  Ring order     Rhythm    Round   Square  Features
   1  3 2 1 4 7 6 5     100  188.8 m  248.2 m  deep-entry far-finish gentle symmetric
   2  1 6 3 4 5 2 7      88  184.9 m  248.2 m  symmetric
   3  1 2 7 4 5 6 3      78  184.1 m  248.2 m  early-center far-finish
   4  3 6 5 4 7 2 1      77  182.7 m  248.2 m  late-edge deep-entry far-finish
   5  5 4 3 6 7 2 1      77  184.2 m  248.2 m  late-edge deep-entry far-finish
   6  7 6 3 4 5 2 1      76  187.6 m  248.2 m  early-center late-edge deep-entry far-finish symmetric
   7  5 6 7 2 3 4 1      75  188.2 m  248.2 m  early-center late-edge deep-entry far-finish
   8  1 4 3 2 7 6 5      74  189.4 m  248.2 m  far-finish
   9  5 6 7 4 1 2 3      71  187.2 m  248.2 m  early-center late-edge deep-entry far-finish symmetric
  10  7 4 5 6 3 2 1      71  187.9 m  248.2 m  early-center late-edge deep-entry far-finish
  11  7 2 3 4 5 6 1      68  188.1 m  248.2 m  early-center late-edge deep-entry far-finish symmetric
  12  7 2 5 4 3 6 1      61  178.5 m  248.2 m  early-center late-edge deep-entry far-finish symmetric
  13  3 4 7 6 5 2 1      60  188.1 m  248.2 m  early-center late-edge deep-entry far-finish
  14  7 2 3 6 5 4 1      59  182.9 m  248.2 m  early-center late-edge deep-entry far-finish
  15  1 2 7 6 3 4 5      56  186.6 m  248.2 m  early-center far-finish
  16  1 4 5 6 3 2 7      55  186.8 m  248.2 m
  17  1 2 5 6 7 4 3      54  187.7 m  248.2 m  far-finish
  18  3 4 5 6 7 2 1      54  189.5 m  248.2 m  late-edge deep-entry far-finish
  19  5 6 7 4 3 2 1      54  189.9 m  248.2 m  early-center late-edge deep-entry far-finish
  20  1 2 3 6 5 4 7      53  190.0 m  248.2 m  gentle
  21  1 2 5 4 3 6 7      53  190.5 m  248.2 m  gentle symmetric
  22  1 6 5 4 3 2 7      53  190.5 m  248.2 m  symmetric
  23  1 2 3 4 7 6 5      52  189.8 m  248.2 m  far-finish gentle
  24  1 2 7 6 5 4 3      52  190.5 m  248.2 m  early-center far-finish
  25  7 6 5 4 3 2 1      49  191.3 m  248.2 m  early-center late-edge deep-entry far-finish symmetric
  26  1 2 3 4 5 6 7      30  192.3 m  248.2 m  gentle symmetric
