#!/bin/sh
# A seed gives the same book and sheets from one version of the program to the next. Each sum is of
# what an earlier version printed, so change one only if that book or sheet is meant to change.
set -eu

sum_of_book() { "$PROGRAM" --seed "$1" --years "$2" | cksum; }

[ "$(sum_of_book -4 1)" = "829968984 8717" ]
[ "$(sum_of_book 5 6)" = "3166359982 17519" ]
[ "$(sum_of_book 2056 6)" = "2337495261 15832" ]
[ "$(sum_of_book 11 40)" = "997318950 74106" ]
[ "$(sum_of_book 2 5000)" = "174629608 9607058" ]

# Sums the sheets of all 40 years of core no. 11, with these options.
sum_of_sheets() {
  for year in $(seq 40); do "$PROGRAM" --seed 11 --sheet "$year" "$@"; done | cksum
}

printf 'a3 hurricane\nb1 storm\na5 sea\n' > guesses.txt
[ "$(sum_of_sheets)" = "2776388566 56743" ]
[ "$(sum_of_sheets --ask Bonnet,Mungo --pencil guesses.txt)" = "2785805169 58696" ]
