#!/bin/sh
# Runs the built program, $PROGRAM, on the deepest year of a long core, with many guesses.
set -eu

core="--seed 2 --years 20000"
"$PROGRAM" $core --out book.txt

# The note has the book's wording, though 19,999 others were written above it.
note_on_year_1() { sed -n '/^YEAR 1 /,/^$/p' "$1" | grep -v '[|+]$'; }
"$PROGRAM" $core --sheet 1 --ask all,tansy-100 --out given.txt
note_on_year_1 book.txt > expected.txt
note_on_year_1 given.txt | cmp - expected.txt
grep -q 'loose 0\. The year is whole\.$' given.txt

# Every stray guess is marked, and only the last of those in a gap. Guesses may come from a pipe.
awk 'BEGIN { for (i = 0; i < 200000; i++) print "a6 whale\nz" i " whale"; print "a5 orcas" }' |
  "$PROGRAM" --seed 5 --years 6 --sheet 2 --pencil /dev/stdin > marked.txt
[ "$(grep -c 'whale: no gap there$' marked.txt)" -eq 200000 ]
[ "$(grep '^a[0-9]' marked.txt)" = "a5 orcas: right, eaten by Pudge" ]
