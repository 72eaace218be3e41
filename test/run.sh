#!/bin/sh
# Runs the built program, $PROGRAM, on its largest input.
set -eu

"$PROGRAM" list --rings 11 > list.txt
grep -q "^1,828 designs found" list.txt
listed=$(grep -c '^ *[0-9][0-9]*  ' list.txt)

"$PROGRAM" draw --rings 11 --top 1828 --out all.svg
test "$(grep -c '<path class="walk"' all.svg)" -eq $((2 * listed))
test "$(tail -c 7 all.svg)" = "</svg>"

# These widths take a lawn of 999.986 m, and a millimeter more is refused.
for form in round square; do
  "$PROGRAM" stake --rings 11 --rank "$listed" --form "$form" --width 38.46 --gap 0.001 > pegs.txt
  case "$form" in
    round) grep -q "needs a lawn 1000.0 m across" pegs.txt ;;
    square) grep -q "needs a square lawn 1000.0 m on each side" pegs.txt ;;
  esac
  tail -n 1 pegs.txt | grep -Eq '^ *[0-9]+( +0\.000){3} +[0-9.]+  straight$'
done

status=0
"$PROGRAM" stake --rings 11 --width 38.461 --gap 0.001 --out refused.txt 2> reason.txt || status=$?
test "$status" -eq 2
test ! -e refused.txt

# This is the largest lawn whose path --width could give.
lawn="--rings 11 --lawn 239807672958224178.8"
for command in list "draw --top 1828"; do
  "$PROGRAM" $command $lawn > fitted.txt
  "$PROGRAM" $command --rings 11 --width 9223372036854775.8 | cmp - fitted.txt
done
