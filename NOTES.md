# Notes

## Rules that must always hold
1. The path visits every ring exactly once, and leads from the entrance to the center.
2. Turns on the same side never cross, and the path as drawn never branches or touches itself,
   whatever the widths. It meets the entrance only at its start, and the clearing only at its end.
   I can see both the path and the grass beside it without zooming in.
3. No possible design is missed.
4. Every design that I'm shown has all the features that I required, whatever I prefer.
5. I'm never shown a design twice, or both a design and its reversal, and I never lose the better of
   the two.
6. No design is ranked above a better one.
7. The walking length that I'm told is the length of the path that's drawn.
8. `list` and `draw` show the same design at each rank, and all that's printed on or beside its plans
   is true of it.
9. The lawn that I'm told is never smaller than the labyrinth, and is less than 0.1 m larger: it's
   rounded up to a whole number of tenths, unless it's one already. That holds with `--lawn` too, so
   it may be smaller than my own.
10. A plan is to scale unless the path or the grass is thinner than a pixel, which is a 520th of the
    labyrinth's true size, before any rounding. That strip is then drawn one pixel wide, and the other
    narrower to make room. Just then, the sheet's sentence on the lawn goes on, in the same line, and
    names the right strip: "Not to scale: the grass is drawn wider so that it shows." Only a sheet
    says so, and every length and width that I'm told, there or with the pegs, is the true one.
11. A sheet opens as a picture, with nothing covering its plans or its words.
12. The pegs, joined as the table says, give the very path that `draw` draws for that design and
    form, to within rounding.
13. I'm never given pegs for a design that can't be walked, lacks a required feature, or isn't the
    one that I picked.
14. With `--lawn`, the labyrinth fits on my lawn, and wouldn't if its path were a centimeter wider.
15. Every peg stands on a lawn of the size that its table gives, to within rounding: a square one
    where the table says so, and otherwise a round one.
16. A ring order gives the same answer, whatever white space is between or around its numbers. That's
    any mix of the characters that Unicode counts as white space. The numbers are plain digits, and
    anything else is refused, such as a comma or a zero-width space.

## Other rules
- Each part of the rhythm score is rounded down.
- A left-right mirror image has the same ring order, so it's never counted separately.
- Widths are in meters, to the millimeter, and have to be more than 0.
- `--lawn` goes by a size's value, so 15.20 is a whole number of tenths. The widest path that it or
  `--width` can give is some 9 million million km.
- The clearing at the center is three paths and two gaps across. The grass outside ring 1 is a gap
  and half a path wide.
- A walking length is one way, along the middle of the path, from the edge of the lawn to the very
  center. It's rounded to the nearest 0.1 m.
- The square form's path fills its square, so it's equally long for all designs with as many rings.
- There's a peg where the path enters the lawn, at the very center, and wherever it changes from one
  straight line or circle to another. There are no others, so a U-turn around one pivot is one row,
  and no two pegs share a spot.
- Each figure in the table of pegs is rounded from its true value to the nearest millimeter. An
  exact half may go either way, and zero has no minus sign.
- For the amounts, the path's length is the unrounded walking length less half the clearing's size.
  The surface is that length times the path's width, plus the clearing's area. The edging is twice
  that length, plus the clearing's perimeter, less the path's width. Each is rounded up to a whole
  number, unless it's one already, and is written with no commas.
- A `--rank` or a `--rings` that's typed can clash with `--order` even if it has its default value.
- If an order lacks several required features, the reason names each of them once.
