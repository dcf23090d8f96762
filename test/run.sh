#!/bin/sh
# Runs the built program, $PROGRAM, in an empty folder.
set -eu

"$PROGRAM" --seed 1 > printed.txt
"$PROGRAM" --seed 1 --out saved.txt
cmp printed.txt saved.txt
grep -q 'Long Ooze' saved.txt
