# Reviews

## 2027-01-07, of e01db20 (after `--lawn`)

**No bug found.**

### For the owner to decide
1. **With `--lawn`, the sentence often doesn't give your lawn's size,** though the ticket asks for
   it. This is the open question in NOTES.md. `list --rings 11 --lawn 20` says "needs a lawn 19.8 m
   across". `draw --lawn 16` and `draw --lawn 15.9` give the very same sheet, so you can't see which
   lawn a plan is for. The labyrinth always fits.
2. **The square form needs a square lawn, and the output doesn't say so.** "Across" is the round
   form's diameter, but the square form's side. `stake --lawn 15 --form square` says "needs a lawn
   15.0 m across", and puts pegs 9.39 m from the center. On a round lawn of 15 m, they'd be 1.89 m
   past its edge. Should the sentence or `--help` say which shape is meant?

### What was tried, on the built program
- All the cases in examples.jsonl and ticket.jsonl match exactly.
- 1,200 random sets of options, with `--width` or with a `--lawn` of up to 1,010 m, were compared
  with a separate model. The rankings, features, scores, fitted widths, sentences and refusals agree.
  So do `list`, `draw` and `stake` on the design and its lengths, and the amounts fit those lengths.
- All 2,780 designs were staked by `--order` in both forms, with a 29.999 m path and 1 mm of grass,
  and rebuilt from their pegs. To within rounding, each takes its rings in order, stays on the lawn,
  keeps clear of itself and the clearing, and has the right tape and walked distances.
- Eight sheets were viewed in Chromium, with 1 to 11 rings, hairline path and grass, the longest ring
  orders and all six features. Nothing is covered or cut off. With a path of 100,000 km, the sentence
  on scale reaches the margin, as README.md warns, which would hurt nobody.
- Odd numbers (`15.`, `1e1`, `15,5`, 25 decimal places, the largest that can be held), odd orders,
  exact fits, the smallest lawn, the 1,000 m limit and options that clash. If an option that takes one
  value is typed twice, the last one wins.
- Saving through a link, a dangling link, a named pipe and /dev/stdout, to a missing folder, from four
  runs at once, and with nothing to show; and printing to a full or closed output. Nothing was lost.
  Drawing every design of 11 rings takes under 0.2 s.

## 2027-01-07, of e5b4941 (a second look, where the review above didn't)

**No bug found.** The two questions for the owner above still stand, and there are no new ones.

### What was tried, on the built program
- **Earlier tickets.** Their 16 cases still match. On 2,000 random command lines without `--lawn`,
  the output and exit code are those of a build from before that option (8d93300). They stay the
  same when the shared options are shuffled and split before and after the command.
- **The plans as pixels.** Chromium painted the path, entrance, clearing and number disks of every
  ranked design of 1 to 11 rings, in both forms, for two sets of widths and preferences. In all 5,820
  plans, a flood fill finds one connected path and no enclosed grass, so there's no short cut. In the
  browser's own fonts, no caption or description overlaps another, or a plan. The tallest sheet, of
  950 designs, shows its last row.
- **The amounts, without their formulas.** For all 2,780 designs at three pairs of widths, the square
  form's surface and edging are the exact area and outline of the shape that its pegs give, rounded up.
- **The round form's amounts near a whole number,** which README.md names as a gap. For one ring, of
  all widths and gaps under 5 m, 111 amounts are within a millionth of one. Each is rounded as
  50-digit arithmetic says. None is as close as the billionth that README.md warns of.
- **Small labyrinths.** With a path and grass of 1 mm, and at two other pairs of widths, no design has
  two pegs on one spot, or a minus zero. The round form's figures agree, to within rounding, with the
  same labyrinth scaled up toward 1,000 m, and each `left` or `right` carries on without a kink.
- **Slips in typing,** such as an unquoted `--order`, two features after one `--require`, another
  command's option, a missing value and the largest ranks and widths. None gives a wrong design or a
  panic. An order pasted with no-break spaces is refused, with exit 2.
- **Saving.** In 180 runs that were sent an interrupt, a termination or a kill at a random time, the
  file was the old plan or the whole new one, with no stray file. A limit on file size exits with 3
  and keeps the old plan. A file's permissions are kept, and a second hard link keeps the old plan.
  Names that are 255 bytes long or aren't UTF-8 work. A folder or a loop of links exits with 3.
