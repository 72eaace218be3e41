# Notes

## Rules that must always hold
1. The path visits every ring exactly once, and leads from the entrance to the center.
2. Turns on the same side never cross, and the path as drawn never branches or touches itself,
   whatever the widths. It meets the entrance only at its start, and the clearing only at its end.
   I can see both the path and the grass beside it without zooming in.
3. No possible design is missed.
4. Every design that I'm shown has all the features that I required, whatever I prefer.
5. I'm never shown a design twice, or both a design and its reversal, and I never lose the better of
   the two.
6. No design is ranked above a better one.
7. The walking length that I'm told is the length of the path that's drawn.
8. `list` and `draw` show the same design at each rank, and all that's printed on or beside its plans
   is true of it.
9. The lawn that I'm told is never smaller than the labyrinth, and is less than 0.1 m larger.
10. A sheet says that it isn't to scale just when the path or the grass is drawn wider than it is,
    and it names the right one.
11. A sheet opens as a picture, with nothing covering its plans or its words.
12. The pegs, joined as the table says, give the very path that `draw` draws for that design and
    form, to within rounding.
13. I'm never given pegs for a design that can't be walked, lacks a required feature, or isn't the
    one that I picked.
14. With `--lawn`, the labyrinth fits on my lawn, and wouldn't if its path were a centimeter wider.
15. Every peg stands on a lawn of the size that its table gives, to within rounding: a square one
    where the table says so, and otherwise a round one.
16. A ring order gives the same answer, whatever white space is between or around its numbers.

## Other rules
- The rhythm score is sway, variety and echo, as src/rhythm.stet works them out.
- A reversed duplicate is the same walk turned inside out: the ring order read backward, with the
  rings counted from the center. A left-right mirror image has the same ring order, so it's never
  counted separately.
- A preference outranks rhythm, even where that puts a plain design first.
- Designs that tie are ranked in the numerical order of their rings, and that also decides which of
  two equally good reversals stays.
- A preference that's given twice counts once.
- Each part of the rhythm score is rounded down.
- A walking length is one way, along the middle of the path, from the edge of the lawn to the very
  center. It's rounded to the nearest 0.1 m.
- The square form's path fills its square, so it's equally long for all designs with as many rings.
- The clearing at the center is three paths and two gaps across. The grass outside ring 1 is a gap
  and half a path wide.
- The lawn's size is rounded up to the next 0.1 m, unless it's already a whole number of tenths.
- Widths are in meters, to the millimeter, and have to be more than 0.
- A plan is to scale, except that neither the path nor the grass is drawn thinner than one pixel, so
  that neither disappears. A pixel is a 520th of the lawn's true size, before any rounding. The other
  is drawn narrower to make room. The lengths and widths in the text stay true.
- If the grass is thinner than a pixel, the sheet's sentence on the lawn goes on, in the same line:
  "Not to scale: the grass is drawn wider so that it shows." For a thin path it has "path". A strip
  of exactly one pixel is to scale, and `list` never has the sentence.
- `draw` draws fewer than `--top` if the ranking ends first. If there's nothing to show, no file is
  written. Otherwise `--out` replaces the file.
- Pegs stand on the path's middle line: where it enters the lawn, at the very center, and wherever
  it changes from one straight line or circle to another. There are no others, so a U-turn around
  one pivot is one row, and no two pegs share a spot.
- Each figure in the table of pegs is rounded from its true value to the nearest millimeter. An
  exact half may go either way, and zero has no minus sign. The widths are the true ones, even where
  a sheet draws a strip wider.
- For the amounts, the path's length is the unrounded walking length less half the clearing's size.
  The surface is that length times the path's width, plus the clearing's area. The edging is twice
  that length, plus the clearing's perimeter, less the path's width. Each is rounded up to a whole
  number, unless it's one already, and is written with no commas.
- The numbers in `--order` are plain digits, with any amount of white space between or around them.
  That's every character that Unicode counts as white space, in any mix. Anything else is refused,
  such as a comma or a zero-width space.
- `--order` clashes with a `--rank` or a `--rings` that's typed, even one that has its default value.
- `stake` accepts a lawn of exactly 1,000 m. A reason to exit with 2 comes before one to exit with 1.
- If an order lacks several required features, the reason names each of them once.
- `--lawn` gives just what typing the width that it works out would. So the sentence on the lawn has
  my lawn's size if less than 0.1 m is spare, and otherwise the smaller size that's needed (rule 9).
  A pixel, the pegs and `stake`'s limit of 1,000 m go by the labyrinth, and not by my lawn.
- `--lawn` goes by a size's value, so 15.20 is a whole number of tenths. A lawn whose path would be
  wider than `--width` can take, which is some 9 million million km, exits with 2 as that width would.
