# Notes

## Open questions
- Should `--out /dev/stdout >> g` be refused if `g` begins with a guess, and `--pencil` doesn't name
  it? It would add to the file and not replace it. But `--out` reaches `g` through a link, so it's
  refused like any other. A plain `>> g` isn't.

## Rules that must always hold
1. Every fallen word is either still in the mud or credited to exactly one sea pig.
2. An eaten word leaves a gap of exactly its width, so the closing pages fit back into the core.
3. A herd eats only where it has really walked, and it walks one ground at a time, upcurrent.
   A sea pig is in one herd at a time, and both wake where they stopped the year before.
4. The notes and the lives never contradict a herd's travels.
5. The richest word of a fall goes first, and a lean year loses nothing.
6. The greatest feast in history reads only "and then, slowly, the".
7. The same seed and number of years give the same history.
8. On a sheet, every word that fell that year is exactly one of: still in the mud, pencilled, given
   back or loose.
9. A word only ever goes back into its own gap, and only when it was guessed or asked for.
10. Every book and sheet stays exactly as it is, unless a ticket asks for the change.
11. A letter shown in a gap is always the first letter of the word that fell there. A loose word is
    never drawn whole: its gap always has an underscore.
12. No run changes the file that `--pencil` reads, and saving never replaces a readable file that
    begins with a guess.

## Other rules that a reader would notice
- The command prints, unless `--out` names a file to save.
- A file begins with a guess if `--pencil` would read its first non-blank line as one, even if the
  rest is malformed or isn't UTF-8. An `--out` that does is refused with exit code 2, but only after
  the options, the names and the guesses have passed, and before any attempt to save.
- Every history, however short, has one greatest feast. One whale and one ship last the whole
  history, however long.
- Only sea pigs have pages. A crab appears only in the notes and in its hosts' lives.
- The current holds for a year, and then swings by at least a right angle. "Upcurrent" means within
  45 degrees of straight into it, for both scent and steps.
- A herd follows the newest fall that it can smell and that still has food, and will leave a
  half-eaten one for it. At the year's end the layer is buried, and nothing in it is eaten later.
- Nouns go first, then adjectives, then verbs. A few adverbs and numbers rank with the adjectives,
  and "north", "home" and both halves of "flying fish" with the nouns. The small words, such as
  "of", "it" and "was", are tasteless, and so is everything in a lean year. Only the great whale's
  oil makes the small words edible.
- A sea pig eats one or two words a year at most, except at the greatest feast.
- Punctuation is part of its word, and is eaten with it.
- A note tells a herd's meals in the order of its walk.
- Births, deaths, crabs, joinings and divisions happen at the year's end, where the herd stopped.
- Only a sea pig that ate this year has young, and more words make that likelier. One that has gone
  four years running without a word may die of hunger, and none walks for more than 16 years.
- A herd of seven or more divides, and one of one or two joins a herd that it meets, if there's
  room. When fewer than three herds are left, strangers walk in at the downcurrent edge.
- A herd that ends a later year on the ground where the whale fell is noted as among her bones.
- A sea pig that has walked has one habit. If the habit needs a meal or company that it never had,
  its life says instead that it had no peculiarities. Company only counts in a year when the herd
  crossed a ground, by the size that the note gives. Liking the middle takes three or more.
- A herd may join one that then joins a third in the same year. "called" is tasteless.
- No name is used twice. When a list runs out, it starts again with a number, as in Tansy-2.
- The number of years is part of what chooses a history, so a longer core with the same seed isn't
  a continuation of a shorter one.

## Rules of a sheet
- A sheet has the book's "Core no." line, the year's layer and note, the marks, the loose words and
  the tally, with a blank line between them. An empty part is left out.
- The layer and note are the book's, but pencilled and given words are back as they really fell, and
  a loose word's gap is filled with underscores. A word both guessed and given is pencilled.
- With `--initials`, a loose word's gap has its first letter, as it fell, in place of the first
  underscore, even after a wrong guess. A word of one letter shows as `_`.
- A guess is an address (a small letter and digits) and one word. Blank lines and spare whitespace
  are skipped, but a blank line still counts toward the number of a malformed one.
- An address may point at any mark of a gap. Any other, however large its number, has no gap there.
- Of several guesses in one gap, only the last counts, even if an earlier one was right. It's marked
  in its own place in the order. Every guess outside a gap is marked.
- A guess is right if it's that gap's word, ignoring capitals and closing commas or full stops on
  either, and counting `’` and `‘` as `'`. A mark has the word as it was written, and the address
  where the gap starts, or else the address as it was written.
- A sea pig gives back what it ate that year, and a herd what was eaten by whoever walked with it
  that year, whatever became of them at its end. Any sea pig or herd of the core may be asked.
- Capitals, and spaces around a name, are ignored, even in `all`. An empty name is an unknown one.
- Loose words are listed by width, narrowest first, and then in ASCII order, with their repeats and
  punctuation. Their eaters are named once each, in the order of the lives. Both wrap at 79 columns.
- `--out` may not name the file that `--pencil` reads, by any spelling, symbolic link or hard link.
  A terminal or a pipe keeps no guesses that could be lost, so it may be both. Nor is a sheet
  printed into that file. But a shell's `>` empties it before the program starts, and errors and
  the help go wherever the shell sends them.
- The exit code is 2 for `--sheet` without `--seed`, `--ask`, `--pencil` or `--initials` without
  `--sheet`, a year outside the core, an unknown or crab's name, an output that's the file of
  guesses, or a malformed guess. It's 1 if the guesses can't be read, or aren't UTF-8, and so for a
  missing file that both options name. The options and names are checked before the guesses are
  read. A refusal prints no sheet and saves nothing.
