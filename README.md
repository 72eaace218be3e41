# Labyrinths for a Lawn

This program helps you choose a labyrinth and lay it out on a lawn. A labyrinth is one winding path,
with no choices or dead ends, that goes around each of several rings once and ends in a clearing at
the center. The program finds every way to do that with up to eleven rings, and ranks them by how
pleasing they are to walk. It draws the best in a round form and a square one. For the one that you
choose, it says where the pegs go and what materials it takes.

Each design is named by its **ring order**, which is the order in which you walk its rings. Ring 1
is the outermost. So in `3 2 1 4`, you enter on the third ring, work outward to the first, and then
cross to the innermost, which leads to the center. Most orders can't be walked, because the path
would cross itself.

## From a lawn to its pegs

Say that your lawn is 15 m across. First build the program:

    stet release -o out/labyrinths

**1. List the designs.** Unless you say otherwise, they have seven rings, with 0.3 m of grass between
them. `--lawn` makes the path as wide as your lawn allows.

    out/labyrinths list --lawn 15

The list begins:

    42 designs found, 16 reversed duplicates set aside, 26 left.
    A path 0.53 m wide, with 0.3 m of grass between rings, needs a lawn 15.0 m across.
    The square form needs a square lawn of that size.

    Rank  Ring order     Rhythm    Round   Square  Features
       1  3 2 1 4 7 6 5     100  178.1 m  234.1 m  deep-entry far-finish gentle symmetric
       2  1 6 3 4 5 2 7      88  174.4 m  234.1 m  symmetric
       3  1 2 7 4 5 6 3      78  173.6 m  234.1 m  early-center far-finish

The best here is the classical labyrinth. Rhythm is a score out of 100, and Round and Square are the
lengths of the walk to the center in each form. [How designs are ranked](#how-designs-are-ranked)
explains the score, the features and the reversed duplicates.

**2. Draw the best.** This saves the first three, each in both forms, as an SVG picture that you can
open in a browser.

    out/labyrinths draw --lawn 15 --out plan.svg

**3. Stake one out.** Pick it by its rank, and give the same options as you did for the list.

    out/labyrinths stake --lawn 15 --rank 1

That prints the materials to order, and a table of 18 pegs, which begins:

    Ring order 3 2 1 4 7 6 5, in round form.
    A path 0.53 m wide, with 0.3 m of grass between rings, needs a lawn 15.0 m across.
    The clearing is 2.19 m across. It all takes 98 sq m of surface and 361 m of edging.

    Peg       X      Y   Tape   Walked  Way       Pivot X  Pivot Y  Inner  Outer
      1  -0.830  7.424  7.470    0.000  start
      2  -0.830  5.869  5.927    1.555  straight
      3  -1.660  4.695  4.980    3.087  left       -2.075    5.869  0.980  1.510
      4   1.149  4.846  4.980   31.525  right       0.000    0.000  4.715  5.245

Mark the lawn's center, and face it from where the entrance will be. Peg 1 goes 0.830 m to the left
of the center and 7.424 m toward you. The path runs straight to peg 2, and then curves left to peg 3.
To mark that curve, tie a rope at its pivot, and swing it at 0.980 m for one edge of the path and at
1.510 m for the other. Carry on down the table to the last peg, which is at the center.

## Options

| Option | Meaning | Default |
|-|-|-|
| `-r`, `--rings N` | how many rings, from 1 to 11 | 7 |
| `-w`, `--width METERS` | the width of the path | 0.6 |
| `--lawn METERS` | your lawn's size, to 0.1 m, in place of `--width`: the round form's diameter, and the square form's side | |
| `--gap METERS` | the width of the grass between rings | 0.3 |
| `--require FEATURE` | leave out the designs that lack it (can be repeated) | |
| `--prefer FEATURE` | rank the designs that have it first (can be repeated) | |
| `-o`, `--out FILE` | save the list, the drawing or the pegs, replacing the file | print it |
| `-n`, `--top N` | for `draw`, how many designs, or fewer if the ranking ends first | 3 |
| `--from RANK` | for `draw`, the rank of the first | 1 |
| `--form FORM` | for `stake`, `round` or `square` | round |
| `--rank N` | for `stake`, the design that `list` has at this rank | 1 |
| `--order RINGS` | for `stake`, the design with this ring order, in place of a rank | |

Each command gives the size of lawn that's needed, rounded up to the next 0.1 m. If the path or the
grass is thinner than a pixel, which is a 520th of the lawn, `draw` widens it to one pixel and says
on the sheet that it isn't to scale.

A command exits with 2 for a wrong option, and otherwise with 1 if there's no design to show. It
writes no file in either case. It exits with 3 if it can't write. If its reader stops early, as
`head` does, it ends quietly with 141.

## Fitting it to your lawn

With `--lawn`, the path is the widest that fits, in whole centimeters, for the gap and the number of
rings. An exact fit counts. All three commands then give just what they would for that `--width`.
So the size that they tell you is still the one that's needed. It's your lawn's, unless the labyrinth
leaves 0.1 m or more to spare: with `--lawn 16` it's 15.9 m.

The command can't know your lawn's shape. With or without `--lawn`, the size is the round form's
diameter, and the square form's side. So `stake --lawn 15 --form square` says that it "needs a square
lawn 15.0 m on each side". A square form fits on a round lawn if you give at most 0.7 of that lawn's
diameter, which is `--lawn 10.5` for one that's 15 m across.

A command exits with 2 for `--lawn` with `--width`, for a size that isn't a whole number of tenths
above 0, and for a lawn that's too small for a path of one centimeter, or so large that `--width`
couldn't give its path.

## Staking one out

The pegs stand on the path's middle line, and the table has them in walking order. Its figures are in
meters, to the millimeter.

| Column | Meaning |
|-|-|
| X, Y | from the center. Facing it from the entrance, X grows to your right, and Y toward you |
| Tape | the peg's distance from the center, as a check |
| Walked | the distance along the path from peg 1 |
| Way | how you get there from the last peg: `straight`, or curving to your `left` or `right` |
| Pivot X, Pivot Y | for a curve, where to tie the rope |
| Inner, Outer | for a curve, the rope's lengths for the path's two edges |

You can also pick a design by its ring order, as in `stake --order "3 2 1 4" --form square`, even one
that the list sets aside as a reversed duplicate. The order sets the number of rings, and preferences
have no effect on it. Its numbers may have any white space between or around them, such as the
no-break spaces in pasted text.

`stake` exits with 2 for an order that can't be walked, for `--order` with `--rank` or with a
`--rings` that disagrees, and for a labyrinth over 1,000 m across. Otherwise it exits with 1 if
there's no design at the rank, or if the order lacks a required feature.

## How designs are ranked

You can require or prefer any of these features, as in `list --require symmetric --prefer
early-center`. A step is a move from one ring to another, or the way in, or the way to the center.

| Feature | The walk |
|-|-|
| `early-center` | reaches the innermost ring in the first third of its rings, rounded up |
| `late-edge` | reaches the outermost ring in the last third of its rings, rounded up |
| `deep-entry` | doesn't begin on the outermost ring |
| `far-finish` | doesn't end on the innermost ring |
| `gentle` | never moves more than three rings in a step |
| `symmetric` | is its own reversal |

Designs that lack a required feature are dropped first. The rest are ranked by how many preferred
features they have, counting each once, and then by their rhythm. Designs that tie are in the
numerical order of their rings. Rhythm is scored out of 100, in three parts:

- **Sway** (40): the walk swings in and out, with few runs of three steps in one direction.
- **Variety** (30): half its steps are to a neighboring ring, and half go further.
- **Echo** (30): its steps repeat a phrase.

A design's reversal is the same walk turned inside out: its ring order read backward, with the rings
counted from the center. So `3 2 1 4` is the reversal of `1 4 3 2`. If both have the required
features, only the one that would rank higher is shown, and the other is set aside as a reversed
duplicate.

## What's proved, and what's tested

The program is proved to pick the right designs and sizes, in any run that finishes. The sentences,
tables and pictures that it makes from them are only tested.

### Proved

- **The designs.** Each ring order leads from the outside to the center and visits every ring exactly
  once. Its turns on the same side never cross. Its features are those in the table above, and its
  rhythm follows the formulas in src/rhythm.stet.
- **The ranking.** It's in the order described above, and holds just the designs with your required
  features, less those whose reversal ranks higher. It never has a design twice, or both a design and
  a different one that's its reversal.
- **The choice.** `list` uses the ranking that you asked for, `draw` takes the ranks that you asked
  for, and `stake` takes your design and form. That design can be walked, has your required
  features, and is at most 1,000 m across.
- **The sizes.** Each command uses your gap and your path's width. With `--lawn`, the path is the
  widest that fits, in whole centimeters. The lawn that's worked out is never smaller than the
  labyrinth, and is less than 0.1 m larger. The path or the grass is picked to be drawn wider just
  when it's thinner than a pixel.
- **The exit codes,** once the options have been read. A command exits with 2 just when `--rings`
  disagrees with `--order`, `--lawn` comes with `--width` or is too small or too large for a path, or
  the labyrinth is too large to stake. Otherwise it exits with 1 just when there's no design to show.
  In neither case does it begin to save or print. It exits with 0 just when that has succeeded.

In these proofs, a labyrinth's size is the sum of its clearing, paths and grass. They say nothing of
the path as it's drawn or staked, so it's only tested that the plans and the pegs keep to that size.

### Only tested

The plans and the pegs are tested for all 2,780 designs, in both forms, at fixed widths. At other
widths, only a sample is.

- **The commands.** On generated command lines, their answers are compared with a simple model's,
  and `--lawn`, up to 100 m, with trying each centimeter. Each refusal is tried, with its reason, and
  a few ring orders with every kind of white space. Saving is tried with kills, power cuts and a
  failing disk.
- **The plans.** The tests measure the SVG, at points a quarter of a ring's spacing apart. The path
  takes the rings in order, and keeps clear of itself and the clearing. Both it and the grass are at
  least a pixel wide. Its length is the one that's told, within 0.05 m plus half a pixel.
- **The sheet.** All that's printed beside a plan is of that design. On generated sheets, the file is
  well-formed SVG, and nothing covers a plan or its words.
- **The pegs.** Joined as the table says, they follow the drawn path within half a pixel plus 3 mm,
  at points a ring's spacing apart. They stand on the lawn that's told, to within rounding, and the
  tape and the ropes fit them. Rounding to the nearest millimeter is checked on just a few tables.
- **The materials.** The amounts are compared with the formulas in NOTES.md. The round form's use
  floating point, so one within about a billionth of a whole number could be rounded to either side.

No test renders the SVG, and the width of text is estimated, so none shows how the fonts look or
whether the text fits. With a path or a gap of some 100,000 km, the end of the sentence on scale can
run off the sheet.
