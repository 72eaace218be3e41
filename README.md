# Labyrinths for a Lawn

Lists the ways a single path can visit up to eleven concentric rings without crossing itself, ranks
them by their walking rhythm, and draws the best in round and square forms as SVG, with their
walking lengths.

## Running it

Build it with `stet release -o out/labyrinths`. Then:

    out/labyrinths list --rings 7
    out/labyrinths draw --rings 7 --width 0.9 --out plan.svg
    out/labyrinths draw --rings 11 --require symmetric --prefer early-center --top 2 --out plan.svg

| Option | Meaning | Default |
|-|-|-|
| `-r`, `--rings N` | how many rings, from 1 to 11 | 7 |
| `-w`, `--width METERS` | the width of the path | 0.6 |
| `--gap METERS` | the width of the grass between rings | 0.3 |
| `--require FEATURE` | leave out the designs that lack it (can be repeated) | |
| `--prefer FEATURE` | rank the designs that have it first (can be repeated) | |
| `-o`, `--out FILE` | save the list or the drawing | print it |
| `-n`, `--top N` | for `draw`, how many designs | 3 |
| `--from RANK` | for `draw`, the rank of the first | 1 |

It exits with 1 if there's no design to show, 2 for a wrong option, and 3 if it can't write.

## How designs are ranked

A design is the order in which its rings are walked. Ring 1 is the outermost, and the classical
labyrinth is `3 2 1 4 7 6 5`. A step is a move from one ring to another, or the way in, or the way to
the center.

| Feature | The walk |
|-|-|
| `early-center` | reaches the innermost ring in the first third of its rings, rounded up |
| `late-edge` | reaches the outermost ring in the last third of its rings, rounded up |
| `deep-entry` | doesn't begin on the outermost ring |
| `far-finish` | doesn't end on the innermost ring |
| `gentle` | never moves more than three rings in a step |
| `symmetric` | is its own reversal |

Designs that lack a required feature are dropped first. The rest are ranked by how many preferred
features they have, and then by their rhythm, which is scored out of 100:

- **Sway** (40): the walk swings in and out, with few runs of three steps in one direction.
- **Variety** (30): half its steps are to a neighboring ring, and half go further.
- **Echo** (30): its steps repeat a phrase.

A design's reversal is the same walk turned inside out, as `3 2 1 4` is of `1 4 3 2`. If both have
the required features, only the better one is shown.

## What's proved, and what's tested

Proved, of the ring orders and their ranking:

- Every design goes from the outside to the center, and visits every ring exactly once.
- Turns on the same side never cross.
- Every design in the ranking has all the required features, whatever is preferred.
- The ranking never has both a design and a different one that's its reversal.
- Every possible design with the required features is in the ranking, or else its reversal is, and
  is at least as good.
- No design is ranked above one that meets more preferences, or as many with a better rhythm.

Finding a design's features, counting the preferences that it meets and scoring its rhythm are only
tested. So are the command line, the printed list, and that no design is listed twice.

The geometry is only tested, but on all 2,780 designs and in both forms: the path is unbroken, takes
the rings in order and keeps clear of itself, and the walking length beside it is that of the SVG's
path.
