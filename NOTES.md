# Notes

## Open questions
- The spec says "you get a text file", and also "prints or saves". The command prints, and saves
  only to a file that `--out` names, so that it never replaces a file unasked.
- Is "and then, slowly, the" an example or a promise? It's taken as a promise: every history,
  however short, has one greatest feast, and that whole layer reads only those four words.

## Rules that must always hold
1. Every fallen word is either still in the mud or credited to exactly one sea pig.
2. An eaten word leaves a gap of exactly its width, so the closing pages fit back into the core.
3. A herd eats only where it has really walked, and it walks one ground at a time, upcurrent.
4. The notes and the lives never contradict a herd's travels.
5. The richest word of a fall goes first, and a lean year loses nothing.
6. The greatest feast in history reads only "and then, slowly, the".
7. The same seed and number of years give the same history.
