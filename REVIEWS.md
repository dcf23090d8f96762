# Reviews

## 2027-01-06: after first letters in the gaps (3bd146d)
No bug found.

### What was tried
- 2,001 books of 1 to 20,000 years, read back by a separate script. The lives fill every gap once,
  and the routes, meals, herd sizes, tallies and distances agree. Every eaten word starts with a
  letter, and the year that lost the most reads "and then, slowly, the".
- 6,010 sheets, with and without `--initials`, with right, wrong, repeated and just-outside guesses,
  and with sea pigs and herds asked. Each was exactly the sheet worked out from the printed book.
- `--out` as the guesses: by other spellings, hard and symbolic links, linked folders, open
  descriptors, and a link made during the simulation. All were refused, with the guesses unchanged.
  A terminal or a named pipe works as both.
- Guesses with a byte-order mark, CR LF, no-break spaces, huge columns, a cut-off line or bad UTF-8.
  The smallest and largest seeds, odd names, and a closed or full output.
- 100,000 years: a book takes 5 s and 700 MB, and a sheet with a million guesses 3 s. A save that's
  killed leaves the old file.

### For the owner to decide
The first three are gaps in "No run changes my file of guesses". Each run has `--seed 11 --sheet 39`,
and the file `g` holds `a3 hurricane`.

1. **Should `--out` replace guesses that `--pencil` doesn't name?** These all replace `g` with a
   sheet, silently and with exit 0. The ticket only refuses the file that `--pencil` reads.
   - `--out g`, typed in place of `--pencil g`
   - `cat g | uneaten --pencil /dev/stdin --out g`, or `--pencil <(cat g) --out g`
   - `--pencil g --pencil /dev/null --out g`, since only the last `--pencil` counts
2. **Is README.md's warning about `--pencil g > g` enough?** The shell empties `g`, which no program
   can stop. But the run then prints its usual refusal, which reads as if the guesses were spared.
3. **May messages be added to the guesses?** `--pencil g >> g 2>&1` is refused with exit 2, but the
   refusal itself becomes line 2 of `g`. Later runs reject that line until it's deleted by hand.
   NOTES.md allows this for errors. `--pencil g --help >> g` adds the help in the same way.
4. **Should a second `--ask` add to the first?** `--ask Mungo --ask Elsie` gives back only Elsie's
   words, with no warning. NOTES.md says so, but README.md and the help don't.

Also seen, and not counted as a bug: a note doesn't always list a herd's meals in the order of its
walk. In year 50 of `--seed 0 --years 200`, the Trivet herd goes by Widow's Apron to Lily Stand, and
"ate five words at Lily Stand and five words at Widow's Apron". The counts and grounds are right.
