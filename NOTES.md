# Notes

## Rules that must always hold
1. Every fallen word is either still in the mud or credited to exactly one sea pig.
2. An eaten word leaves a gap of exactly its width, so the closing pages fit back into the core.
3. A herd eats only where it has really walked, and it walks one ground at a time, upcurrent.
   A sea pig is in one herd at a time, and both wake where they stopped the year before.
4. The notes and the lives never contradict a herd's travels.
5. The richest word of a fall goes first, and a lean year loses nothing.
6. The greatest feast in history reads only "and then, slowly, the".
7. The same seed and number of years give the same book and the same sheets, even in a later version
   of the program, unless the owner asks for a change.
8. On a sheet, every word that fell that year is exactly one of: still in the mud, pencilled, given
   back or loose.
9. A word only ever goes back into its own gap, and only when it was guessed or asked for.
10. A letter shown in a gap is always the first letter of the word that fell there. A loose word is
    never drawn whole: its gap always has an underscore.
11. No book or sheet is written over a solver's guesses, within the limits that README.md gives.
    - No run changes the file that `--pencil` reads. But errors and the help go wherever the shell
      sends them, and a terminal or a pipe may be both read and written, since it keeps nothing.
    - Saving never replaces a readable file that begins with a guess, even if the rest is malformed
      or isn't UTF-8. `--out /dev/stdout >> g` reaches `g` through a link, so it's refused too if
      `g` begins with a guess. A plain `>> g` is refused only if `--pencil` reads `g`.

## Other rules of a book
- Every history, however short, has one greatest feast. One whale and one ship last the whole
  history, however long.
- Only sea pigs have pages. A crab appears only in the notes and in its hosts' lives.
- The current holds for a year. "Upcurrent" means within 45 degrees of straight into it, for both
  scent and steps.
- A herd follows the newest fall that it can smell and that still has food, and will leave a
  half-eaten one for it. At the year's end the layer is buried, and nothing in it is eaten later.
- Nouns go first, then adjectives, then verbs. A few adverbs and numbers rank with the adjectives,
  and "north", "home" and both halves of "flying fish" with the nouns. The small words, such as
  "of", "it", "was" and "called", are tasteless, and so is everything in a lean year. Only the great
  whale's oil makes the small words edible.
- A sea pig eats one or two words a year at most, except at the greatest feast.
- Punctuation is part of its word, and is eaten with it.
- Births, deaths, crabs, joinings and divisions happen at the year's end, where the herd stopped.
- Only a sea pig that ate this year has young, and more words make that likelier. One that has gone
  four years running without a word may die of hunger, and none walks for more than 16 years.
- A herd of seven or more divides, and one of one or two joins a herd that it meets, if there's
  room. That herd may then join a third in the same year. When fewer than three herds are left,
  strangers walk in at the downcurrent edge.
- A herd that ends a later year on the ground where the whale fell is noted as among her bones.
- A sea pig that has walked has one habit. If the habit needs a meal or company that it never had,
  its life says instead that it had no peculiarities. Company only counts in a year when the herd
  crossed a ground, by the size that the note gives. Liking the middle takes three or more.
- No name is used twice. When a list runs out, it starts again with a number, as in Tansy-2.

## Other rules of a sheet
- A sheet has the book's "Core no." line, the year's layer and note, the marks, the loose words and
  the tally, with a blank line between them. An empty part is left out.
- With `--initials`, a gap keeps its letter after a wrong guess.
- A guess is an address (a small letter and digits) and one word. Blank lines and spare whitespace
  are skipped, but a blank line still counts toward the number of a malformed one.
- An address that's outside every gap, however large its number, is marked as having no gap there.
  Every such guess is marked. The guess that counts in a gap is marked in its own place in the
  order.
- A mark has the word as it was written, and the address where the gap starts, or else the address
  as it was written.
- A herd gives back what was eaten by whoever walked with it that year, whatever became of them at
  its end. Any sea pig or herd of the core may be asked, but not a crab.
- Capitals, and spaces around a name, are ignored, even in `all`. An empty name is an unknown one.
- Loose words are listed by width, narrowest first, and then in ASCII order, with their repeats and
  punctuation. Their eaters are named once each, in the order of the lives. Both wrap at 79 columns.

## Other rules of the command
- `--ask`, `--pencil` and `--initials` are refused without `--sheet`.
- Guesses that aren't UTF-8 count as unreadable, and so does a missing file, even if `--out` names
  it.
- A run reports only its first fault. It checks the options, the names, that the output isn't the
  file that `--pencil` reads, the guesses, and that `--out` doesn't begin with a guess, in that
  order, and only then tries to save. A refusal prints no sheet and saves nothing.
