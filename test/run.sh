#!/bin/sh
# Runs the built program, $PROGRAM, on its largest input.
set -eu

"$PROGRAM" list --rings 11 > list.txt
grep -q "^1,828 designs found" list.txt
