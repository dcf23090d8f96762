#!/bin/sh
# Runs the built program, $PROGRAM, in an empty folder.
set -eu

"$PROGRAM" > printed.txt
"$PROGRAM" --out saved.txt
cmp printed.txt saved.txt
grep -q 'Long Ooze' saved.txt
