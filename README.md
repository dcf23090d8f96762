# What the Herd Left Uneaten

Writes the history of a deep seabed in falling words, while herds of sea pigs wander through and
eat the best parts. You get a text to read like a core of mud, with the newest year on top and a
surveyor's note beneath each layer.

    stet build -o tmp/uneaten
    tmp/uneaten --out core.txt           # a new history of 40 years
    tmp/uneaten --seed 11                # print core no. 11, which is always the same
    tmp/uneaten --seed 11 --years 200    # a different, longer one

This is from core no. 11:

    YEAR 39              +-....:....1....:....2....:....3....:....4....:....5....-+
    Oct Sea Pen Row    a | A                   the     to the        and a        |
                       b |       came,      and        like                       |
    Aug Sea Pen Row    c | The flying fish had a wonderful season, apart from     |
                       d | those who met the frigatebirds on the way up.          |
                         +--------------------------------------------------------+
      Current from the north-west. Of 36 words, 27 remain.
      - The Doorknob herd, a pair, spent the year at Far Pillow.
      - The Bonnet herd, just the two of them, plodded from Pale Furrow by way of
        Great Dimple and Little Dimple to Sea Pen Row. It ate four words at Sea Pen
        Row. The crab Staple no longer fitted under Tuppence, and walked off.

The closing pages give each animal's life and the words it ate. Under Mungo it says
`year 39   a3 hurricane`, so that word belongs on line a, from the third mark of the ruler.

Read it in a fixed-width font. There's no limit on the years, but the whole history is kept in
memory: 100,000 years take about 4 seconds and 750 MB, and make a 200 MB book. The exit code is 1
if the book can't be saved, and 2 for a bad option or an `--out` that holds guesses (see below). A
run that's stopped while it saves leaves the old file as it was, and a hidden `.saving~` file beside
it.

## Worksheets
`--sheet` makes a puzzle of one year, in place of the book. It needs the core's `--seed`, and its
`--years` if that isn't 40. `--out` saves it.

    tmp/uneaten --seed 11 --sheet 39
    tmp/uneaten --seed 11 --sheet 39 --pencil guesses.txt --ask Tuppence

`--pencil` reads your guesses, one to a line, as in `a3 hurricane`. The address takes a small
letter, so `A3` is refused. It may point at any mark of a gap, and only the last guess in a gap
counts. In the word, capitals and closing commas or full stops don't matter. An apostrophe may be
straight or curly, but can't be left out.

When you're stuck, `--ask` takes the names of sea pigs or herds, separated by commas, and they give
back what they ate that year. `--ask all` gives back everything. If you give `--ask` or `--pencil`
more than once, only the last one counts.

With `a3 hurricane` and `b1 storm` in the file, the second command prints this, in part:

    YEAR 39              +-....:....1....:....2....:....3....:....4....:....5....-+
    Oct Sea Pen Row    a | A hurricane _______ the ___ to the ______ and a ______ |
                       b | _____ came, late and ______ like plums.                |

    a3 hurricane: right, eaten by Mungo
    b1 storm: wrong

    Loose words, by width:
       3: sea
       5: bloom
       6: roots, second sweet,
       7: stirred
    Still to ask: Elsie, Agnes and Posy.

    Eaten 9, pencilled 1, given back 2, loose 6.

For the nudge that a crossword gives, add `--initials`. Each loose word's gap then begins with its
first letter, capital or small as it fell, but a word of one letter stays `_`. Nothing else on the
sheet changes:

    Oct Sea Pen Row    a | A hurricane s______ the s__ to the r_____ and a s_____ |
                       b | b____ came, late and s_____ like plums.                |

To keep your guesses safe, `--out` won't replace an ordinary file whose first non-blank line is a
guess, even through a link. That holds for books too. Only that line counts, and it's read just
before the save starts. So a file of guesses is still replaced if it begins with a heading or a
mistyped guess, or if it can't be read. A terminal or a pipe is written without being read.

Whatever it holds, the file that `--pencil` reads is refused as `--out`, by any spelling or link,
and so is `>> guesses.txt`. But beware of `> guesses.txt`, with which your shell empties the file
before the program starts.

The exit code is 2 for a bad option, year, name or guess, or an output that's refused, and 1 if the
guesses can't be read or the sheet can't be saved. NOTES.md has the rules in full.

## What's proved
These hold for every seed and number of years, in any run that finishes. It isn't proved that a run
never panics.

Of the words (src/mud.stet and src/layer.stet):
- A bite credits one uneaten word to one sea pig. No other word changes hands, and no word or fall
  is lost, moved or altered.
- No word is eaten while a richer one of its fall is left, and a tasteless word is never eaten.
- Every history has one whale fall, and nothing edible is left of it. Only tests show that it then
  reads "and then, slowly, the", and that herds walk or eat at all in the other years.

Of the herds (src/layer.stet, src/population.stet and src/history.stet):
- Whoever ate a word was in a herd that walked to the ground where it fell, and was standing there.
- In a year, a herd has one trail, and a sea pig is in at most one herd.
- A herd walks one ground at a time, and always upcurrent. A step changes no other trail, and no
  herd's members.
- A herd or a sea pig starts each year where it stopped the year before, even if the sea pig has
  changed herds. Neither can miss a year and come back. Where a newborn, a new herd or a stranger
  starts its first year is only tested.
- The current swings by at least a right angle each year.

Of the book (src/core.stet, src/lives.stet and src/book.stet):
- The core's lines have every word that fell, once each and in order. An uneaten word is drawn
  unchanged, and an eaten one as a gap of the same width.
- Each eaten word is listed once, on its eater's page and no other, under its year. No uneaten word
  is listed.
- A listed word's line and column are those of its own gap, and no two in a year have the same.
- Every layer is written once, newest first, and every sea pig's page is written once.

Those proofs stop short of the page's layout. That the ruler lines up with the columns, that an
address is spelled as in b14, and the spaces and line breaks in a list of words are only tested. So
is the last step, which hands each layer and page to the output.

Of a sheet (src/puzzle.stet, src/sheet.stet and src/core.stet):
- Every word that fell that year is exactly one of: still in the mud, pencilled, given back or loose.
- An eaten word is pencilled if the last guess in its gap is right. If not, it's given back if you
  asked its eater, its eater's herd of that year, or `all`. Otherwise it's loose.
- Pencilled and given words are drawn in their own gaps, as they fell. A loose word's gap is filled
  with underscores, and the uneaten words are unchanged.
- With initials, and only then, a loose word's gap shows that word's first character in place of
  the first underscore, unless that's the whole word. Only tests show that this is always a letter.
- A loose word is never drawn whole: its gap always has an underscore. Only tests show that no word
  has an underscore of its own.
- With no guesses and nobody asked, no word goes back.

The steps around those proofs are only tested: reading your year, guesses, names and `--initials`
and handing them to the sheet, comparing a guess with its word, and putting the sheet's parts
together. So are the marks, the lists of loose words and their eaters, and the printed tally.

Of your guesses (src/main.stet):
- A sheet must never be written to the file that `--pencil` reads. It's proved only that the program
  runs its check for this first, and writes no sheet unless the check passes. The check itself is
  only tested, whether for the same name, another spelling, a link or a redirect (src/main.tests
  and test/guesses.sh).
- Saving must never replace a readable file that begins with a guess. Here too it's proved only that
  no book or sheet is saved unless the check has passed. Reading the file and judging its first line
  are only tested, on generated files (src/main.tests and src/pencil.tests) and through real links.

The compiler also checks that the simulation, the book and the sheet can't read the clock, a file or
unseeded random numbers.

## What's checked as it runs
News has to arrive with none of it eaten, the whale has to land where a herd can reach her, and an
event has to befall a herd that has a trail that year. The program panics if one of these fails.

## What's only tested
Nothing is proved of the surveyor's notes, or of the story in each life. They're tested by reading
books back for generated seeds (src/book.tests), which also tests the layout.
- The words in the lives fill every gap exactly once, and give back all that fell.
- The book gives the currents, falls, routes and eaters that the simulation recorded.
- The notes, the lives and the core agree on where each herd walked, ate and divided, when it was
  among the whale's bones, and how many words remain. Meals are told in the order of the walk.
- A census that's kept from the notes gives each herd's size, and each life's parent, children,
  herds, crabs, distance and death. A habit that speaks of eating or of company is borne out by it.
  src/lives.tests also tries every habit on made-up years, in herds of each size.
- The year that lost the most reads only "and then, slowly, the".

A whole sheet is compared with one that's made by hand from the printed book, for generated seeds,
guesses and names, with and without initials (src/sheet.tests). That also tests that its note is the
book's. src/main.tests tests that a refusal prints no sheet and saves nothing, test/books.sh that
five books don't change from one version to the next, and test/plain_sheets.sh that 80 sheets don't.

Also only tested: herds follow the freshest fall, lean years lose nothing, a seed always gives the
same book, and the rules in NOTES.md for appetite, hunger, young, joining, dividing, strangers and
names. Each word's richness is written by hand in src/stories.stet. A test holds the words that have
none to a list of small words, but nothing checks that a noun is ranked as a noun.

## The source
src/history.stet runs the years. `stories` and `news` make the words, `foraging` moves the herds,
and `population` keeps their births, deaths and crabs. `book` prints the result, through `core`,
`notes`, `lives` and `habits`. For a worksheet, `pencil` reads the guesses, `helpers` reads the
names, `puzzle` decides which words go back, and `sheet` prints it. The news is in src/stories.stet.
Adding to it would change the history that each seed gives, and books have to stay as they are.
