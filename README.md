# Labyrinths for a Lawn

This program helps you choose a labyrinth and lay it out on a lawn. A labyrinth is one winding path,
with no choices or dead ends, that goes around each of several rings once and ends in a clearing at
the center. The program finds every way to do that with up to eleven rings, and ranks them by how
pleasing they are to walk. It draws the best in a round form and a square one. For the one that you
choose, it says where the pegs go and what materials it takes.

Each design is named by its **ring order**, which is the order in which you walk its rings. Ring 1
is the outermost. So in `3 2 1 4`, you enter on the third ring, work outward to the first, and then
cross to the innermost, which leads to the center. Most orders can't be walked, because the path
would cross itself.

## From a lawn to its pegs

Say that your lawn is 15 m across. First build the program:

    stet release -o out/labyrinths

**1. List the designs.** Unless you say otherwise, they have seven rings, with 0.3 m of grass between
them. `--lawn` makes the path as wide as your lawn allows.

    out/labyrinths list --lawn 15

The list begins:

    42 designs found, 16 reversed duplicates set aside, 26 left.
    A path 0.53 m wide, with 0.3 m of grass between rings, needs a lawn 15.0 m across.
    The square form needs a square lawn of that size.

    Rank  Ring order     Rhythm    Round   Square  Features
       1  3 2 1 4 7 6 5     100  178.1 m  234.1 m  deep-entry far-finish gentle symmetric
       2  1 6 3 4 5 2 7      88  174.4 m  234.1 m  symmetric
       3  1 2 7 4 5 6 3      78  173.6 m  234.1 m  early-center far-finish

The best here is the classical labyrinth. Rhythm is a score out of 100, and Round and Square are the
lengths of the walk to the center in each form. [How designs are ranked](#how-designs-are-ranked)
explains the score, the features and the reversed duplicates.

**2. Draw the best.** This saves the first three, each in both forms, as an SVG picture that you can
open in a browser.

    out/labyrinths draw --lawn 15 --out plan.svg

**3. Stake one out.** Pick it by its rank, and give the same options as you did for the list.

    out/labyrinths stake --lawn 15 --rank 1

That prints the materials to order, and a table of 18 pegs, which begins:

    Ring order 3 2 1 4 7 6 5, in round form.
    A path 0.53 m wide, with 0.3 m of grass between rings, needs a lawn 15.0 m across.
    The clearing is 2.19 m across. It all takes 98 sq m of surface and 361 m of edging.

    Peg       X      Y   Tape   Walked  Way       Pivot X  Pivot Y  Inner  Outer
      1  -0.830  7.424  7.470    0.000  start
      2  -0.830  5.869  5.927    1.555  straight
      3  -1.660  4.695  4.980    3.087  left       -2.075    5.869  0.980  1.510
      4   1.149  4.846  4.980   31.525  right       0.000    0.000  4.715  5.245

Mark the lawn's center, and face it from where the entrance will be. Peg 1 goes 0.830 m to the left
of the center and 7.424 m toward you. The path runs straight to peg 2, and then curves left to peg 3.
To mark that curve, tie a rope at its pivot, and swing it at 0.980 m for one edge of the path and at
1.510 m for the other. Carry on down the table to the last peg, which is at the center.

## Options

| Option | Meaning | Default |
|-|-|-|
| `-r`, `--rings N` | how many rings, from 1 to 11 | 7 |
| `-w`, `--width METERS` | the width of the path | 0.6 |
| `--lawn METERS` | your lawn's size, to 0.1 m, in place of `--width`: the round form's diameter, and the square form's side | |
| `--gap METERS` | the width of the grass between rings | 0.3 |
| `--require FEATURE` | leave out the designs that lack it (can be repeated) | |
| `--prefer FEATURE` | rank the designs that have it first (can be repeated) | |
| `-o`, `--out FILE` | save the list, the drawing or the pegs, replacing the file | print it |
| `-n`, `--top N` | for `draw`, how many designs, or fewer if the ranking ends first | 3 |
| `--from RANK` | for `draw`, the rank of the first | 1 |
| `--form FORM` | for `stake`, `round` or `square` | round |
| `--rank N` | for `stake`, the design that `list` has at this rank | 1 |
| `--order RINGS` | for `stake`, the design with this ring order, in place of a rank | |

Each command gives the size of lawn that's needed, rounded up to the next 0.1 m. If the path or the
grass is thinner than a pixel, which is a 520th of the lawn, `draw` widens it to one pixel and says
on the sheet that it isn't to scale.

A command exits with 2 for a wrong option, and otherwise with 1 if there's no design to show. It
writes no file in either case. It exits with 3 if it can't write. If its reader stops early, as
`head` does, it ends quietly with 141.

## Fitting it to your lawn

With `--lawn`, the path is the widest that fits, in whole centimeters, for the gap and the number of
rings. An exact fit counts. All three commands then give just what they would for that `--width`.
So the size that they tell you is still the one that's needed. It's your lawn's, unless the labyrinth
leaves 0.1 m or more to spare: with `--lawn 16` it's 15.9 m.

The command can't know your lawn's shape. With or without `--lawn`, the size is the round form's
diameter, and the square form's side. So `stake --lawn 15 --form square` says that it "needs a square
lawn 15.0 m on each side". A square form fits on a round lawn if you give at most 0.7 of that lawn's
diameter, which is `--lawn 10.5` for one that's 15 m across.

A command exits with 2 for `--lawn` with `--width`, for a size that isn't a whole number of tenths
above 0, and for a lawn that's too small for a path of one centimeter, or so large that `--width`
couldn't give its path.

## Staking one out

The pegs stand on the path's middle line, and the table has them in walking order. Its figures are in
meters, to the millimeter.

| Column | Meaning |
|-|-|
| X, Y | from the center. Facing it from the entrance, X grows to your right, and Y toward you |
| Tape | the peg's distance from the center, as a check |
| Walked | the distance along the path from peg 1 |
| Way | how you get there from the last peg: `straight`, or curving to your `left` or `right` |
| Pivot X, Pivot Y | for a curve, where to tie the rope |
| Inner, Outer | for a curve, the rope's lengths for the path's two edges |

You can also pick a design by its ring order, as in `stake --order "3 2 1 4" --form square`, even one
that the list sets aside as a reversed duplicate. The order sets the number of rings, and preferences
have no effect on it. Its numbers may have any white space between or around them, such as the
no-break spaces in pasted text.

`stake` exits with 2 for an order that can't be walked, for `--order` with `--rank` or with a
`--rings` that disagrees, and for a labyrinth over 1,000 m across. Otherwise it exits with 1 if
there's no design at the rank, or if the order lacks a required feature.

## How designs are ranked

You can require or prefer any of these features, as in `list --require symmetric --prefer
early-center`. A step is a move from one ring to another, or the way in, or the way to the center.

| Feature | The walk |
|-|-|
| `early-center` | reaches the innermost ring in the first third of its rings, rounded up |
| `late-edge` | reaches the outermost ring in the last third of its rings, rounded up |
| `deep-entry` | doesn't begin on the outermost ring |
| `far-finish` | doesn't end on the innermost ring |
| `gentle` | never moves more than three rings in a step |
| `symmetric` | is its own reversal |

Designs that lack a required feature are dropped first. The rest are ranked by how many preferred
features they have, counting each once, and then by their rhythm. Designs that tie are in the
numerical order of their rings. Rhythm is scored out of 100, in three parts:

- **Sway** (40): the walk swings in and out, with few runs of three steps in one direction.
- **Variety** (30): half its steps are to a neighboring ring, and half go further.
- **Echo** (30): its steps repeat a phrase.

A design's reversal is the same walk turned inside out: its ring order read backward, with the rings
counted from the center. So `3 2 1 4` is the reversal of `1 4 3 2`. If both have the required
features, only the one that would rank higher is shown, and the other is set aside as a reversed
duplicate.

## What's proved, and what's tested

Proved, of the ring orders and their ranking, but not of the path as it's drawn or staked:

- Every design goes from the outside to the center, and visits every ring exactly once.
- Turns on the same side never cross.
- A design has a feature just when the table above says so, and each preference that it meets counts
  once. Its sway, variety and echo equal the formulas in src/rhythm.stet, and add up to its rhythm.
- Every design in the ranking has all the required features, whatever is preferred.
- The ranking never has a design twice, or both a design and a different one that's its reversal.
- Every possible design with the required features is in the ranking, or else its reversal is, and
  would have been ranked above it.
- No design is ranked above one that meets more preferences, or as many with a better rhythm.
  Designs that tie are in numerical order.

Proved, of the sizes, for any widths:

- The size of lawn that's worked out is never smaller than the labyrinth, and is less than 0.1 m
  larger.
- The path or the grass is picked to be drawn wider just when it's thinner than a pixel.
- A path's width can be worked out for any lawn with room for a path of one centimeter, unless it
  would be more than `--width` can take.

Proved, of the commands, once their options are accepted:

- Each command uses the gap and the path's width that you asked for. With `--lawn`, the path is whole
  centimeters, and the labyrinth fits on the lawn, and wouldn't if its path were a centimeter wider.
- `list` uses the ranking for your rings, requirements and preferences.
- `draw` picks just the ranks that `--from` and `--top` ask for, in order and as far as that ranking
  goes. None of those designs lacks a required feature.
- `stake` picks the design at `--rank`, or the one in `--order`, and the form that you asked for.
  That design can be walked, has all the required features, and is at most 1,000 m across.
- A command exits with 1 just when there's no design to show, and then it doesn't begin to save or
  print. There's none if the ranking is empty or ends before `--from` or `--rank`. With `--order`,
  there's none just when that design lacks a required feature.
- A command exits with 0 just when saving or printing has succeeded.

In these proofs, a labyrinth's size is the sum of its clearing, paths and grass. That's the round
form's diameter and the square form's side, so the square form needs a square lawn of that size.
That the plans and the pegs really keep to that size is only tested.

The proofs are about runs that finish. They cover which designs and sizes are picked, and not the
sentences, tables and pictures that are made from them, or which options are refused. Those are only
tested:

- **Reading the options, and printing or saving.** On generated command lines, what `list` and
  `draw` print is compared with a simple model of the ranking. That includes the list's counts,
  scores, features and lengths, the lawn's size, and the sentence on scale. A save is tried with
  kills, power cuts and a failing disk. The design that `stake` picks is compared with the same
  model, and each of its refusals is tried, with its reason and exit code.
- **White space in `--order`.** A few orders, good and bad, give the same answer with each of
  Unicode's 25 white space characters, and with all of them at once, as with plain spaces.
- **`--lawn`.** On generated lawns of up to 100 m, each command's output, reason and exit code are
  those for typing the width that's found by trying each centimeter. Each of its refusals is tried.
- **The pegs.** The tests read the table back, join the pegs as it says, and follow them beside the
  path in the SVG. At steps of a ring's spacing, the two agree within half a pixel plus 3 mm. The
  tape and the ropes fit the pegs and the path's true width, no peg is spare, and no two share a
  spot. All 2,780 designs are tried in both forms at fixed widths, and a sample at generated widths.
  Rounding to the nearest millimeter is checked on a few whole tables.
- **The lawn's shape.** For those same designs and widths, every peg stands on a lawn of the size and
  shape that its table gives, to within rounding. On a sample, each form's pegs also stand on the
  lawn that `list` gives for it.
- **The amounts.** The square form's are compared with a count in whole numbers, and the round
  form's with the formulas in NOTES.md. The round form's are worked out in floating point, so one
  within about a billionth of a whole number could be rounded to either side of it.
- **The plans.** The tests read the SVG back and measure it. The path is one stroke from the edge to
  the center, takes the rings in order, and keeps clear of itself and of the clearing, at points
  that are a quarter of a ring's spacing apart. The path and the grass are each at least a pixel
  wide. The clearing is the right size, the entrance and its arrow are where the path begins, and
  each ring has its own number. The walking length is that of the path, within 0.05 m plus half a
  pixel. All 2,780 designs are tried in both forms at fixed widths, and a sample of them at
  generated widths, from a millimeter up.
- **The rest of the sheet.** For every design, the rank, ring order, scores, features and chart
  beside its plans are its own. Plans don't overlap, or run off the sheet.
- **That a sheet is a picture.** On generated sheets, the file is well-formed SVG in the right
  namespace, with nothing in it that hides or clips a shape. In painting order, nothing covers its
  words, and nothing covers a plan but that plan's own parts. The width of text is estimated.

No test renders the SVG, so none shows how its fonts look or whether its text fits. With a path or a
gap of some 100,000 km, the end of the sentence on scale can run off the sheet.
