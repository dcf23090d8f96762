#!/bin/sh
# A seed always gives the same book, from one version of the program to the next.
set -eu

sum_of() { "$PROGRAM" --seed "$1" --years "$2" | cksum; }

[ "$(sum_of -4 1)" = "829968984 8717" ]
[ "$(sum_of 5 6)" = "3166359982 17519" ]
[ "$(sum_of 2056 6)" = "2337495261 15832" ]
[ "$(sum_of 11 40)" = "997318950 74106" ]
[ "$(sum_of 2 5000)" = "174629608 9607058" ]
