#!/bin/sh
# No run of the built program, $PROGRAM, changes the guesses, however it reaches them on a real disk.
set -eu

sheet() { "$PROGRAM" --seed 11 --sheet 39 "$@"; }

# Takes the words that the message must have, and then the program's arguments.
is_refused_with() {
  reason=$1
  shift
  code=0
  "$PROGRAM" "$@" 2> error.txt || code=$?
  [ "$code" -eq 2 ]
  grep -q -e "$reason" error.txt
  [ "$(cat guesses.txt)" = "a3 hurricane" ]
}

# There's one of these for each check in src/safeguards.stet.
is_refused_as_pencil_file() { is_refused_with '--out.*--pencil' --seed 11 --sheet 39 "$@"; }
is_refused_for_first_line() { is_refused_with 'begins with a guess.*your guesses' "$@"; }

echo 'a3 hurricane' > guesses.txt
mkdir below
ln guesses.txt hard
ln -s guesses.txt soft
ln -s ../soft below/softer
ln -s . here

{
  # The file that --pencil reads can't be the output, by any name, link or redirect. And a file that
  # begins with a guess isn't replaced even without --pencil, by a sheet or by a book.
  for name in "$PWD/guesses.txt" below/../guesses.txt hard soft below/softer here/guesses.txt; do
    is_refused_as_pencil_file --pencil guesses.txt --out "$name"
    is_refused_as_pencil_file --pencil "$name" --out guesses.txt
    is_refused_for_first_line --seed 11 --sheet 39 --out "$name"
    is_refused_for_first_line --out "$name"
  done
  is_refused_as_pencil_file --pencil /dev/stdin --out guesses.txt < guesses.txt
  is_refused_as_pencil_file --pencil guesses.txt --out /dev/stdout >> guesses.txt
  is_refused_as_pencil_file --pencil guesses.txt >> guesses.txt

  # The first line still counts if the guesses come through a pipe, or would only be added to.
  cat guesses.txt |
    is_refused_for_first_line --seed 11 --sheet 39 --pencil /dev/stdin --out guesses.txt
  is_refused_for_first_line --out /dev/stdout >> guesses.txt

  # A guess is found after any number of blank lines.
  { yes '' | head -n 5000000; echo 'a3 hurricane'; } > late.txt
  is_refused_for_first_line --out late.txt
} > printed.txt
[ ! -s printed.txt ]  # No refusal printed anything.

# A huge line isn't read to its end.
truncate -s 100G huge.txt
sheet --out huge.txt
sheet | cmp - huge.txt

# A named pipe is written without being read.
mkfifo pipe
timeout 60 cat pipe > piped.txt &
sheet --out pipe
wait
sheet | cmp - piped.txt

# A link or a redirect to another file still works, and a device may be both read and written.
ln -s sheet.txt elsewhere
sheet --pencil soft --out elsewhere
sheet --pencil guesses.txt --out /dev/stdout | cmp - sheet.txt
sheet --pencil guesses.txt >> printed.txt
cmp printed.txt sheet.txt
sheet --pencil /dev/null --out /dev/null
