# Notes

## Open questions
- The spec says "you get a text file", and also "prints or saves". The command prints, and saves
  only to a file that `--out` names, so that it never replaces a file unasked.
- Is "and then, slowly, the" an example or a promise? It's taken as a promise: every history,
  however short, has one greatest feast, and that whole layer reads only those four words.
- Does "each animal's life" include the crabs? It's taken to mean the sea pigs, who eat the words.
  A crab has no page, and appears only in the notes and in its hosts' lives.
- Should the news keep to a whale's lifespan? One whale and one ship last the whole history. So in
  a core of 200 years, she may be named more than a century before she dies "after ninety summers".
- Should there be a limit on `--years`? There's none, and each year takes about 7 KB of memory, so
  a few million will exhaust most machines before anything is printed.

## Rules that must always hold
1. Every fallen word is either still in the mud or credited to exactly one sea pig.
2. An eaten word leaves a gap of exactly its width, so the closing pages fit back into the core.
3. A herd eats only where it has really walked, and it walks one ground at a time, upcurrent.
   A sea pig is in one herd at a time, and both wake where they stopped the year before.
4. The notes and the lives never contradict a herd's travels.
5. The richest word of a fall goes first, and a lean year loses nothing.
6. The greatest feast in history reads only "and then, slowly, the".
7. The same seed and number of years give the same history.

## Other rules that a reader would notice
- The current holds for a year, and then swings by at least a right angle. "Upcurrent" means within
  45 degrees of straight into it, for both scent and steps.
- A herd follows the newest fall that it can smell and that still has food, and will leave a
  half-eaten one for it. At the year's end the layer is buried, and nothing in it is eaten later.
- Nouns go first, then adjectives, then verbs. A few adverbs and numbers rank with the adjectives,
  and "north", "home" and both halves of "flying fish" with the nouns. The small words, such as
  "of", "it" and "was", are tasteless, and so is everything in a lean year. Only the great whale's
  oil makes the small words edible.
- A sea pig eats one or two words a year at most, except at the greatest feast.
- Punctuation is part of its word, and is eaten with it.
- Births, deaths, crabs, joinings and divisions happen at the year's end, where the herd stopped.
- Only a sea pig that ate this year has young, and more words make that likelier. One that has gone
  four years running without a word may die of hunger, and none walks for more than 16 years.
- A herd of seven or more divides, and one of one or two joins a herd that it meets, if there's
  room. When fewer than three herds are left, strangers walk in at the downcurrent edge.
- A herd that ends a later year on the ground where the whale fell is noted as among her bones.
- A sea pig that has walked has one habit. If the habit needs a meal or company that it never had,
  its life says instead that it had no peculiarities.
- No name is used twice. When a list runs out, it starts again with a number, as in Tansy-2.
- The number of years is part of what chooses a history, so a longer core with the same seed isn't
  a continuation of a shorter one.
