#!/bin/sh
# No run of the built program, $PROGRAM, changes the guesses, however it reaches them on a real disk.
set -eu

sheet() { "$PROGRAM" --seed 11 --sheet 39 "$@"; }

is_refused() {
  code=0
  sheet "$@" 2> error.txt || code=$?
  [ "$code" -eq 2 ]
  grep -q -e '--out.*--pencil' error.txt
  [ "$(cat guesses.txt)" = "a3 hurricane" ]
}

echo 'a3 hurricane' > guesses.txt
mkdir below
ln guesses.txt hard
ln -s guesses.txt soft
ln -s ../soft below/softer
ln -s . here
for name in "$PWD/guesses.txt" below/../guesses.txt hard soft below/softer here/guesses.txt; do
  is_refused --pencil guesses.txt --out "$name"
  is_refused --pencil "$name" --out guesses.txt
done > printed.txt
[ ! -s printed.txt ]
is_refused --pencil /dev/stdin --out guesses.txt < guesses.txt
is_refused --pencil guesses.txt --out /dev/stdout >> guesses.txt
is_refused --pencil guesses.txt >> guesses.txt

is_kept() {
  code=0
  "$PROGRAM" "$@" > printed.txt 2> error.txt || code=$?
  [ "$code" -eq 2 ]
  grep -q 'your guesses' error.txt
  [ ! -s printed.txt ]
  [ "$(cat guesses.txt)" = "a3 hurricane" ]
}

# Guesses that come through a pipe aren't replaced either.
cat guesses.txt | is_kept --seed 11 --sheet 39 --pencil /dev/stdin --out guesses.txt

# Nor are they when --pencil isn't given, by any name or link, for a sheet or a book.
for name in "$PWD/guesses.txt" below/../guesses.txt hard soft below/softer here/guesses.txt; do
  is_kept --seed 11 --sheet 39 --out "$name"
  is_kept --out "$name"
done

# A guess is found after any number of blank lines, and a huge line isn't read to its end.
{ yes '' | head -n 5000000; echo 'a3 hurricane'; } > late.txt
is_kept --out late.txt
truncate -s 100G huge.txt
sheet --out huge.txt
sheet | cmp - huge.txt

# A named pipe is written without being read.
mkfifo pipe
timeout 60 cat pipe > piped.txt &
sheet --out pipe
wait
sheet | cmp - piped.txt

# A link or a redirect to another file still works, and a device may be both read and written.
ln -s sheet.txt elsewhere
sheet --pencil soft --out elsewhere
sheet --pencil guesses.txt --out /dev/stdout | cmp - sheet.txt
sheet --pencil guesses.txt >> printed.txt
cmp printed.txt sheet.txt
sheet --pencil /dev/null --out /dev/null
