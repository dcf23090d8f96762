#!/bin/sh
# Runs the built program, $PROGRAM, in an empty folder.
set -eu

# Separate runs give the same book for the same seed, whether it's printed or saved.
"$PROGRAM" --seed 1 > printed.txt
"$PROGRAM" --seed 1 --out saved.txt
cmp printed.txt saved.txt
grep -q 'and then, slowly, the  *|$' saved.txt

# A long history has all its years, and the words in its mud are as many as its last page says.
"$PROGRAM" --seed 2 --years 20000 --out long.txt
[ "$(grep -c '^YEAR ' long.txt)" -eq 20000 ]
in_mud=$(grep '^.\{19\}[a-z] | ' long.txt | cut -c24-77 | wc -w)
tail -n 3 long.txt | tr '\n' ' ' | grep -q "and $((in_mud)) are still in the mud"

code=0
"$PROGRAM" --years 0 2> error.txt || code=$?
[ "$code" -eq 2 ]
grep -q 'must be at least 1' error.txt
