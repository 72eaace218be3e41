#!/bin/sh
# Runs the built program, $PROGRAM, on its largest input.
set -eu

"$PROGRAM" list --rings 11 > list.txt
test "$(wc -l < list.txt)" -eq 1828
