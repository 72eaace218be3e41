# Notes

## Open questions about the spec
- **What is a pleasing rhythm?** The spec doesn't say. We reward a walk that swings in and out,
  mixes short steps with long ones and repeats itself, as the classical labyrinth does.
- **What is a reversed duplicate?** We take it to be the same walk turned inside out: the ring order
  read backward, with the rings counted from the center. A left-right mirror image has the same ring
  order, so it's never counted separately.
- **How much does a preference weigh?** We let it outrank rhythm, so rhythm decides among designs
  that meet equally many preferences.
- **Should the lawn's size be rounded up?** We round it to the nearest 0.1 m, like a walking length,
  so it can be 5 cm short: `--width 0.6 --gap 0.125` takes 13.05 m, and is told 13.0 m. Rounding up
  would never understate it.
- **Should a sheet say when it isn't to scale?** A very thin path or gap is drawn a pixel wide, and
  the sheet doesn't mention that. It could, or such widths could be refused.

## Rules that must always hold
1. The path visits every ring exactly once, and leads from the entrance to the center.
2. Turns on the same side never cross, and the path as drawn never branches or touches itself,
   whatever the widths. It meets the entrance only at its start, and the clearing only at its end.
   I can see both the path and the grass beside it without zooming in.
3. No possible design is missed.
4. Every design that I'm shown has all the features that I required, whatever I prefer.
5. I'm never shown a design twice, or both a design and its reversal, and I never lose the better of
   the two.
6. No design is ranked above a better one.
7. The walking length that I'm told is the length of the path that's drawn.
8. `list` and `draw` show the same design at each rank, and all that's printed on or beside its plans
   is true of it.

## Other rules
- Designs that tie are ranked in the numerical order of their rings, and that also decides which of
  two equally good reversals stays.
- A preference that's given twice counts once.
- Each part of the rhythm score is rounded down.
- A walking length is one way, along the middle of the path, from the edge of the lawn to the very
  center. It's shown to 0.1 m.
- The square form's path fills its square, so it's equally long for all designs with as many rings.
- The clearing at the center is three paths and two gaps across. The grass outside ring 1 is a gap
  and half a path wide.
- Widths are in meters, to the millimeter, and have to be more than 0.
- A plan is to scale, except that neither the path nor the grass is drawn thinner than one pixel, so
  that neither disappears. That's a 20th of a path and a gap, with 11 rings. The other is drawn
  narrower to make room. The lengths and widths in the text stay true.
- `draw` draws fewer than `--top` if the ranking ends first. If there's nothing to show, no file is
  written. Otherwise `--out` replaces the file.
