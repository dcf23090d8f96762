# What the Herd Left Uneaten

Writes the history of a deep seabed in falling words, while herds of sea pigs wander through and
eat the best parts. You get a text to read like a core of mud, with the newest year on top and a
surveyor's note beneath each layer.

    stet build -o tmp/uneaten
    tmp/uneaten --out core.txt           # a new history of 40 years
    tmp/uneaten --seed 11                # print core no. 11, which is always the same
    tmp/uneaten --seed 11 --years 200    # a different, longer one

This is from core no. 11:

    YEAR 39              +-....:....1....:....2....:....3....:....4....:....5....-+
    Oct Sea Pen Row    a | A                   the     to the        and a        |
                       b |       came,      and        like                       |
    Aug Sea Pen Row    c | The flying fish had a wonderful season, apart from     |
                       d | those who met the frigatebirds on the way up.          |
                         +--------------------------------------------------------+
      Current from the north-west. Of 36 words, 27 remain.
      - The Doorknob herd, a pair, spent the year at Far Pillow.
      - The Bonnet herd, just the two of them, plodded from Pale Furrow by way of
        Great Dimple and Little Dimple to Sea Pen Row. It ate four words at Sea Pen
        Row. The crab Staple no longer fitted under Tuppence, and walked off.

The closing pages give each animal's life and the words it ate. Under Mungo it says
`year 39   a3 hurricane`, so that word belongs on line a, from the third mark of the ruler.

Read it in a fixed-width font. There's no limit on the years, but the whole history is kept in
memory: 100,000 years take about 4 seconds and 750 MB, and make a 200 MB book. The exit code is 1
if the book can't be saved, and 2 for a bad option. A run that's stopped while it saves leaves the
old file as it was, and a hidden `.saving~` file beside it.

## What's proved
These hold for every seed and number of years, in any run that finishes. It isn't proved that a run
never panics.

Of the words (src/mud.stet and src/layer.stet):
- A bite credits one uneaten word to one sea pig. No other word changes hands, and no word or fall
  is lost, moved or altered.
- No word is eaten while a richer one of its fall is left, and a tasteless word is never eaten.
- Every history has one whale fall, and nothing edible is left of it. That what's left reads "and
  then, slowly, the" is only tested, and so is that herds walk or eat at all in the other years.

Of the herds (src/layer.stet, src/population.stet and src/history.stet):
- Whoever ate a word was in a herd that walked to the ground where it fell, and was standing there.
- In a year, a herd has one trail, and a sea pig is in at most one herd.
- A herd walks one ground at a time, and always upcurrent. A step changes no other trail, and no
  herd's members.
- A herd or a sea pig that has walked before wakes where it stopped the year before, even if the
  sea pig has changed herds. Neither can miss a year and come back. Where a newborn, a new herd or
  a stranger first wakes is only tested.
- The current swings by at least a right angle each year.

Of the book (src/core.stet, src/lives.stet and src/book.stet):
- The core's lines have every word that fell, once each and in order. An uneaten word is drawn
  unchanged, and an eaten one as just as many spaces.
- Each eaten word is listed once, on its eater's page and no other, under its year. No uneaten word
  is listed.
- A listed word's line and column are those of its own gap, and no two in a year have the same.
- Every layer is written once, newest first, and every sea pig's page is written once.

Those proofs stop short of the page's layout. That the ruler lines up with the columns, that an
address is spelled as in b14, and the spaces and line breaks in a list of words are only tested. So
is the last step, which hands each layer and page to the output.

The compiler also checks that neither the simulation nor the book can read the clock, a file or
unseeded random numbers.

## What's checked as it runs
News has to arrive with none of it eaten, the whale has to land where a herd can reach her, and an
event has to befall a herd that has a trail that year. The program panics if one of these fails.

## What's only tested
Nothing is proved of the surveyor's notes, or of the story in each life. They're tested by reading
books back for generated seeds (src/book.tests), which also tests the layout.
- The words in the lives fill every gap exactly once, and give back all that fell.
- The book gives the currents, falls, routes and eaters that the simulation recorded.
- The notes, the lives and the core agree on where each herd walked, ate and divided, when it was
  among the whale's bones, and how many words remain.
- A census that's kept from the notes gives each herd's size, and each life's parent, children,
  herds, crabs, distance and death. A habit that speaks of eating or of company is borne out by it.
- The year that lost the most reads only "and then, slowly, the".

Also only tested: herds follow the freshest fall, lean years lose nothing, a seed always gives the
same book, and the rules in NOTES.md for appetite, hunger, young, joining, dividing, strangers and
names. Each word's richness is written by hand in src/stories.stet. A test holds the words that have
none to a list of small words, but nothing checks that a noun is ranked as a noun.

## The source
src/history.stet runs the years. `stories` and `news` make the words, `foraging` moves the herds,
and `population` keeps their births, deaths and crabs. `book` prints the result, through `core`,
`notes`, `lives` and `habits`. To add news, write a line in src/stories.stet. That changes the
history that each seed gives.
