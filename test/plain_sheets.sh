#!/bin/sh
# Without --initials, sheets stay exactly as they were before it. The sums are from that program.
set -eu

sum_of_every_year() {
  for year in $(seq 40); do "$PROGRAM" --seed 11 --sheet "$year" "$@"; done | cksum
}

printf 'a3 hurricane\nb1 storm\na5 sea\n' > guesses.txt
[ "$(sum_of_every_year)" = "2776388566 56743" ]
[ "$(sum_of_every_year --ask Bonnet,Mungo --pencil guesses.txt)" = "2785805169 58696" ]
