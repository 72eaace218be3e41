# Reviews

## 2027-01-07, of e01db20 (after `--lawn`)

**No bug found.**

### For the owner to decide
1. **With `--lawn`, the sentence often doesn't give your lawn's size,** though the ticket asks for
   it. This is the open question in NOTES.md. `list --rings 11 --lawn 20` says "needs a lawn 19.8 m
   across". `draw --lawn 16` and `draw --lawn 15.9` give the very same sheet, so you can't see which
   lawn a plan is for. The labyrinth always fits.
2. **The square form needs a square lawn, and the output doesn't say so.** "Across" is the round
   form's diameter, but the square form's side. `stake --lawn 15 --form square` says "needs a lawn
   15.0 m across", and puts pegs 9.39 m from the center. On a round lawn of 15 m, they'd be 1.89 m
   past its edge. Should the sentence or `--help` say which shape is meant?

### What was tried, on the built program
- All the cases in examples.jsonl and ticket.jsonl match exactly.
- 1,200 random sets of options, with `--width` or with a `--lawn` of up to 1,010 m, were compared
  with a separate model. The rankings, features, scores, fitted widths, sentences and refusals agree.
  So do `list`, `draw` and `stake` on the design and its lengths, and the amounts fit those lengths.
- All 2,780 designs were staked by `--order` in both forms, with a 29.999 m path and 1 mm of grass,
  and rebuilt from their pegs. To within rounding, each takes its rings in order, stays on the lawn,
  keeps clear of itself and the clearing, and has the right tape and walked distances.
- Eight sheets were viewed in Chromium, with 1 to 11 rings, hairline path and grass, the longest ring
  orders and all six features. Nothing is covered or cut off. With a path of 100,000 km, the sentence
  on scale reaches the margin, as README.md warns, which would hurt nobody.
- Odd numbers (`15.`, `1e1`, `15,5`, 25 decimal places, the largest that can be held), odd orders,
  exact fits, the smallest lawn, the 1,000 m limit and options that clash. If an option that takes one
  value is typed twice, the last one wins.
- Saving through a link, a dangling link, a named pipe and /dev/stdout, to a missing folder, from four
  runs at once, and with nothing to show; and printing to a full or closed output. Nothing was lost.
  Drawing every design of 11 rings takes under 0.2 s.
