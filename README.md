# What the Herd Left Uneaten

This program writes the history of a deep seabed in falling words, while herds of sea pigs wander
through and eat the best parts. You get a book to read like a core of mud, with the newest year on
top and a surveyor's note beneath each layer. The closing pages list the words that each sea pig
ate, so you can piece the lost years back together. The program can also set any year as a puzzle.

## Making a book
Build the program in the project's folder, and then run it. It prints the book, unless `--out` names
a file to save it in.

    stet build -o tmp/uneaten
    tmp/uneaten --out tmp/core.txt       # saves a new history of 40 years
    tmp/uneaten --seed 11                # prints core no. 11, which is always the same
    tmp/uneaten --seed 11 --years 200    # prints a different history, not a continuation

Read the book in a fixed-width font. This is the whole of year 39 in core no. 11:

    YEAR 39              +-....:....1....:....2....:....3....:....4....:....5....-+
    Oct Sea Pen Row    a | A                   the     to the        and a        |
                       b |       came,      and        like                       |
    Aug Sea Pen Row    c | The flying fish had a wonderful season, apart from     |
                       d | those who met the frigatebirds on the way up.          |
                         +--------------------------------------------------------+
      Current from the north-west. Of 36 words, 27 remain.
      - The Doorknob herd, a pair, spent the year at Far Pillow.
      - The Bonnet herd, just the two of them, plodded from Pale Furrow by way of
        Great Dimple and Little Dimple to Sea Pen Row. It ate four words at Sea Pen
        Row. The crab Staple no longer fitted under Tuppence, and walked off.
        Tuppence died, being old. At Sea Pen Row the herd fell in with the Bobbin
        herd, and was counted with them afterwards.
      - The Bobbin herd, four strong, toiled from Widow's Apron by way of Little
        Dimple to Sea Pen Row. It ate five words at Sea Pen Row. Burdock was born
        to Mungo. At Sea Pen Row, Posy sheltered a young crab, perhaps without
        noticing. I call it Nettle.

In the closing pages, Mungo's life lists `a3 hurricane` for year 39. `a3` is the address of a gap:
the word belongs on line a, starting under the third mark of the ruler.

There's no limit on the years, but the whole history is kept in memory. A history of 100,000 years
takes about 5 seconds and 750 MB, and makes a book of 200 MB.

## Working a sheet
`--sheet` makes a puzzle of one year, in place of the book. It needs the core's `--seed`, and its
`--years` if that isn't 40. `--out` saves a sheet as it does a book.

    tmp/uneaten --seed 11 --sheet 39

The sheet has the year's layer with underscores in its gaps, the book's note, and a list of the
loose words, which are those still to be put back. Write your guesses in a file, one to a line, and
have `--pencil` read it. When you're stuck, `--ask` takes the names of sea pigs or herds, separated
by commas, and they give back what they ate that year. `--ask all` gives back everything.

    printf 'a3 hurricane\nb1 storm\n' > tmp/guesses.txt
    tmp/uneaten --seed 11 --sheet 39 --pencil tmp/guesses.txt --ask Tuppence

That prints this sheet, with the same note as above where it says `[the note]`:

    Core no. 11, being 40 years of the deep seabed

    YEAR 39              +-....:....1....:....2....:....3....:....4....:....5....-+
    Oct Sea Pen Row    a | A hurricane _______ the ___ to the ______ and a ______ |
                       b | _____ came, late and ______ like plums.                |
    Aug Sea Pen Row    c | The flying fish had a wonderful season, apart from     |
                       d | those who met the frigatebirds on the way up.          |
                         +--------------------------------------------------------+
      [the note]

    a3 hurricane: right, eaten by Mungo
    b1 storm: wrong

    Loose words, by width:
       3: sea
       5: bloom
       6: roots, second sweet,
       7: stirred
    Still to ask: Elsie, Agnes and Posy.

    Eaten 9, pencilled 1, given back 2, loose 6.

An address takes a small letter, so `A3` is refused. It may point at any mark of a gap, and only the
last guess in a gap counts. In the word, capitals and closing commas or full stops don't matter. An
apostrophe may be straight or curly, but can't be left out. If you give `--ask` or `--pencil` more
than once, only the last one counts.

For the nudge that a crossword gives, add `--initials`. Each loose word's gap then begins with its
first letter, capital or small as it fell, but a word of one letter stays `_`.

    tmp/uneaten --seed 11 --sheet 39 --pencil tmp/guesses.txt --ask Tuppence --initials

Only these two lines of the sheet change:

    Oct Sea Pen Row    a | A hurricane s______ the s__ to the r_____ and a s_____ |
                       b | b____ came, late and s_____ like plums.                |

## Saving, and keeping your guesses safe
`--out` won't replace an ordinary file whose first non-blank line is a guess, even through a link.
That holds for books as well as sheets. Only that line counts, and it's read just before the save
starts. So a file of guesses is still replaced if it begins with a heading or a mistyped guess, or
if it can't be read. A terminal or a pipe is written without being read.

Whatever it holds, the file that `--pencil` reads is refused as `--out`, by any spelling or link,
and so is `>> guesses.txt`. But beware of `> guesses.txt`, with which your shell empties the file
before the program starts.

A run that's stopped while it saves leaves the old file as it was, and a hidden `.saving~` file
beside it.

The exit code is 2 for a bad option, year, name or guess, or for an output that's refused. It's 1 if
the guesses can't be read, or if the book or the sheet can't be saved. NOTES.md has the finer rules.

## What's proved, and what's only tested
Each subject below says first what's proved of it, and then what's only tested. What's proved holds
for every seed and number of years, in any run that finishes. It isn't proved that a run never
panics. `stet prove` checks the proofs, and `stet test --scripts` runs the tests.

### The words
These are proved, in src/mud.stet, src/layer.stet and src/history.stet:
- A bite credits one uneaten word to one sea pig. No other word changes hands, and no word or fall
  is lost, moved or altered.
- No word is eaten while a richer one of its fall is left, and a tasteless word is never eaten.
- Every history has one whale fall, and nothing edible is left of it.

These are only tested:
- The whale fall is the year that lost the most, and it reads "and then, slowly, the".
- Lean years lose nothing.
- Outside a lean year, only the small words are tasteless. Each word's richness is written by hand
  in src/stories.stet, and nothing checks that a noun is ranked as a noun.

The program checks as it runs that news arrives with none of it eaten, and that the whale lands
where a herd can reach her. It panics if either check fails.

### The herds
These are proved, in src/layer.stet, src/population.stet and src/history.stet:
- Whoever ate a word was in a herd that walked to the ground where it fell, and was standing there.
- In a year, a herd has one trail, and a sea pig is in at most one herd.
- A herd walks one ground at a time, and always upcurrent. A step changes no other trail, and no
  herd's members.
- A herd or a sea pig starts each year where it stopped the year before, even if the sea pig has
  changed herds. Neither can miss a year and come back.
- The current swings by at least a right angle each year.

These are only tested:
- Herds walk and eat at all in years without a whale, and they follow the freshest fall.
- A newborn, a new herd or a stranger starts its first year in the right place.
- The rules in NOTES.md hold for appetite, hunger, young, joining, dividing, strangers and names.

The program checks as it runs that every event befalls a herd that has a trail that year. It panics
if one doesn't.

### The core and the lists of eaten words
These are proved, in src/layout.stet, src/core.stet, src/addresses.stet, src/lives.stet and
src/book.stet:
- The core's lines have every word that fell, once each and in order. An uneaten word is drawn
  unchanged, and an eaten one as a gap of the same width.
- Each eaten word is listed once, on its eater's page and no other, under its year. No uneaten word
  is listed.
- A listed word's line and column are those of its own gap, and no two in a year have the same.
- Every layer is written once, newest first, and every sea pig's page is written once.

These are only tested, by reading books back for generated seeds (src/book.tests):
- The ruler lines up with the columns, an address is spelled as in b14, and a list of words has its
  spaces and line breaks.
- Each layer and page reaches the output, so that the printed words fill every printed gap exactly
  once, and give back all that fell.

### The surveyor's notes and the stories of the lives
Nothing is proved of these. They're only tested, on the same books:
- The book gives the currents, falls, routes and eaters that the simulation recorded.
- The notes, the lives and the core agree on where each herd walked, ate and divided, when it was
  among the whale's bones, and how many words remain. Meals are told in the order of the walk.
- A census that's kept from the notes gives each herd's size, and each life's parent, children,
  herds, crabs, distance and death.
- A habit that speaks of eating or of company is borne out by that census. src/lives.tests also
  tries every habit on made-up years, in herds of each size.

### A sheet
These are proved, in src/puzzle.stet, src/sheet.stet and src/filling.stet:
- Every word that fell that year is exactly one of: still in the mud, pencilled, given back or
  loose.
- An eaten word is pencilled if the last guess in its gap is right. If not, it's given back if you
  asked its eater, its eater's herd of that year, or `all`. Otherwise it's loose.
- Pencilled and given words are drawn in their own gaps, as they fell. A loose word's gap is filled
  with underscores, and the uneaten words are unchanged.
- With initials, and only then, a loose word's gap shows that word's first character in place of
  the first underscore, unless that's the whole word.
- A loose word's gap always has an underscore, so a word with none of its own is never drawn whole.
- With no guesses and nobody asked, no word goes back.

These are only tested, mostly by comparing whole sheets with ones that are made by hand from the
printed book, for generated seeds, guesses and names (src/sheet.tests):
- Your year, guesses, names and `--initials` are read correctly, and handed to the sheet.
- A guess is judged right just when it spells its gap's word.
- A word's first character is always a letter, and no word has an underscore of its own.
- The note is the book's, the marks, the lists of loose words and their eaters, and the tally are
  right, and these parts are put together in order.

### Your guesses
These are proved, in src/main.stet:
- No sheet is written until the program has checked that its output isn't the file that `--pencil`
  reads, and that check has passed.
- No book or sheet is saved until the program has checked that the old file doesn't begin with a
  guess, and that check has passed.

These are only tested, on generated files (src/main_saving.tests and src/safeguards.tests) and on a
real disk (test/guesses.sh):
- The first check knows the file by the same name, another spelling, a link or a redirect.
- The second check reads the file and judges its first line correctly, even through a link.
- A refusal prints nothing and changes no file.

### The same seed
The compiler checks that the simulation, the book and the sheet can't read the clock, a file or
unseeded random numbers. It's only tested that a seed always gives the same book, and that five
books and 80 sheets don't change from one version to the next (test/checksums.sh).

## The source
- src/history.stet runs the years. `stories` and `news` make the words, `foraging` moves the herds,
  and `population` keeps their births, deaths and crabs. `lots` has the ways to draw lots.
- src/book.stet prints the result. `layout` breaks a layer into lines, `core` draws them, and
  `addresses` says where each gap is. `notes`, `lives` and `habits` write the rest.
- src/sheet.stet prints a worksheet. `pencil` reads the guesses, `helpers` reads the names, `puzzle`
  decides which words go back, and `filling` draws them in their gaps.
- src/main.stet is the command, and `safeguards` has its two checks that protect the guesses.

A module's tests are beside it, in a .tests file, and the scripts in test/ run the built program.
Adding to the news in src/stories.stet would change the history that each seed gives, and books have
to stay as they are.
