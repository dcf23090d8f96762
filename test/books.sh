#!/bin/sh
# Books stay exactly as they were before there were sheets. The sums are from that program.
set -eu

sum_of() { "$PROGRAM" --seed "$1" --years "$2" | cksum; }

[ "$(sum_of -4 1)" = "829968984 8717" ]
[ "$(sum_of 5 6)" = "3166359982 17519" ]
[ "$(sum_of 11 40)" = "997318950 74106" ]
[ "$(sum_of 2 5000)" = "1920092277 9607050" ]
