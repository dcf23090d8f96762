# Reviews

The owner has since settled every question below. README.md and NOTES.md say what holds today.

## 2027-01-06: after first letters in the gaps (3bd146d)
No bug found.

### What was tried
- 2,001 books of 1 to 20,000 years, read back by a separate script. The lives fill every gap once,
  and the routes, meals, herd sizes, tallies and distances agree. Every eaten word starts with a
  letter, and the year that lost the most reads "and then, slowly, the".
- 6,010 sheets, with and without `--initials`, with right, wrong, repeated and just-outside guesses,
  and with sea pigs and herds asked. Each was exactly the sheet worked out from the printed book.
- `--out` as the guesses: by other spellings, hard and symbolic links, linked folders, open
  descriptors, and a link made during the simulation. All were refused, with the guesses unchanged.
  A terminal or a named pipe works as both.
- Guesses with a byte-order mark, CR LF, no-break spaces, huge columns, a cut-off line or bad UTF-8.
  The smallest and largest seeds, odd names, and a closed or full output.
- 100,000 years: a book takes 5 s and 700 MB, and a sheet with a million guesses 3 s. A save that's
  killed leaves the old file.

### For the owner to decide
The first three are gaps in "No run changes my file of guesses". Each run has `--seed 11 --sheet 39`,
and the file `g` holds `a3 hurricane`.

1. **Should `--out` replace guesses that `--pencil` doesn't name?** These all replace `g` with a
   sheet, silently and with exit 0. The ticket only refuses the file that `--pencil` reads.
   - `--out g`, typed in place of `--pencil g`
   - `cat g | uneaten --pencil /dev/stdin --out g`, or `--pencil <(cat g) --out g`
   - `--pencil g --pencil /dev/null --out g`, since only the last `--pencil` counts
2. **Is README.md's warning about `--pencil g > g` enough?** The shell empties `g`, which no program
   can stop. But the run then prints its usual refusal, which reads as if the guesses were spared.
3. **May messages be added to the guesses?** `--pencil g >> g 2>&1` is refused with exit 2, but the
   refusal itself becomes line 2 of `g`. Later runs reject that line until it's deleted by hand.
   NOTES.md allows this for errors. `--pencil g --help >> g` adds the help in the same way.
4. **Should a second `--ask` add to the first?** `--ask Mungo --ask Elsie` gives back only Elsie's
   words, with no warning. NOTES.md says so, but README.md and the help don't.

Also seen, and not counted as a bug: a note doesn't always list a herd's meals in the order of its
walk. In year 50 of `--seed 0 --years 200`, the Trivet herd goes by Widow's Apron to Lily Stand, and
"ate five words at Lily Stand and five words at Widow's Apron". The counts and grounds are right.

## 2027-01-06: a second look, where that review didn't go (bf003f7)
No bug found. The nearest thing to one is question 5.

### What was tried
- The stories in 6,520 books of 1 to 3,000 years. A separate script replayed the notes' births,
  deaths, crabs, joinings and divisions, and got every life's deeds and ending word for word. The
  rules for age, hunger, appetite, young and the whale's bones held, and no line is over 79 columns.
- The habits that speak of company or eating, against each life in those books. Every ranked word in
  src/stories.stet, against its part of speech, which README.md says that nothing checks.
- Six runs saving to one file at once, 30 times: always one whole book. A save that hits a limit on
  file size exits 1 and leaves the old file. A private file stays private. Names of 255 bytes, with
  a newline or not in UTF-8 all work.
- `--out` and `--pencil` as `g/`, `g/.` and `missing/../g`, and `--out` as a broken or looping link,
  or `..` after a linked folder. The guesses were never changed.
- A sheet piped back in as guesses, UTF-16 guesses, and mistyped options such as `-out`,
  `--initials=false` and `--ask Mungo, Elsie`. All were refused with a reason.
- A book made without `--seed` comes back from its printed number. The 16 given cases pass.

### For the owner to decide
Questions 1 to 4 are still open.

5. **May a book change to mend a habit that its life rules out?** With `--seed 131`, Trifle "Liked
   to be in the middle", but the notes have its herd as a pair in every year that it lived, 33 to
   38. That happened in 5 of 5,000 books of 40 years. README.md says that a habit of company is
   borne out, and by NOTES.md Trifle should have had no peculiarities. It isn't counted as a bug,
   since Trifle did have company, and every book has to stay exactly as it is.
6. **Should a curly apostrophe count as a straight one?** With `--seed 11 --sheet 26`, the guess
   `d30 Marguerite’s` is marked wrong, while `Marguerite's` is listed as loose just below. Some
   editors curl it unasked, and a solver would then drop a right answer. The ticket only ignores
   capitals and closing commas or full stops.
7. **Should an address take a capital?** With `--seed 11 --sheet 39`, `A3 hurricane` is refused with
   exit 2, as the ticket asks. But the message doesn't say that the capital is at fault, and
   README.md says of guesses that capitals "don't matter".

Also seen, and not counted as bugs:
- A herd can join one that then joins a third. In year 28 of `--seed 19`, the Candle herd "was
  counted with" the Kettle herd "afterwards", though Kettle gave up its own name that same year. The
  lives tell both joinings, and the sizes add up.
- "called" in "The whale called Marguerite" is tasteless, so it's left when the other verbs have
  gone, as in year 1 of `--seed 11 --years 3`. The tests list it as a small word.
