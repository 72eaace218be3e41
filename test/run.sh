#!/bin/sh
# Runs the built program, $PROGRAM, on its largest input.
set -eu

"$PROGRAM" list --rings 11 > list.txt
grep -q "^1,828 designs found" list.txt
listed=$(grep -c '^ *[0-9][0-9]*  ' list.txt)

"$PROGRAM" draw --rings 11 --top 1828 --out all.svg
test "$(grep -c '<path class="walk"' all.svg)" -eq $((2 * listed))
test "$(tail -c 7 all.svg)" = "</svg>"
