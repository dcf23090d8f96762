# What the Herd Left Uneaten

Writes the history of a deep seabed in falling words, while herds of sea pigs wander through and
eat the best parts. You get a text to read like a core of mud, with the newest year on top and a
surveyor's note beneath each layer.

    stet build -o tmp/uneaten
    tmp/uneaten --out core.txt           # a new history of 40 years
    tmp/uneaten --seed 11                # print core no. 11, which is always the same
    tmp/uneaten --seed 11 --years 200    # a different, longer one

This is from core no. 11:

    YEAR 39              +-....:....1....:....2....:....3....:....4....:....5....-+
    Oct Sea Pen Row    a | A                   the     to the        and a        |
                       b |       came,      and        like                       |
    Aug Sea Pen Row    c | The flying fish had a wonderful season, apart from     |
                       d | those who met the frigatebirds on the way up.          |
                         +--------------------------------------------------------+
      Current from the north-west. Of 36 words, 27 remain.
      - The Doorknob herd, a pair, spent the year at Far Pillow.
      - The Bonnet herd, just the two of them, plodded from Pale Furrow by way of
        Great Dimple and Little Dimple to Sea Pen Row. It ate four words at Sea Pen
        Row. The crab Staple no longer fitted under Tuppence, and walked off.

The closing pages give each animal's life and the words it ate. Under Mungo it says
`year 39   a3 hurricane`, so that word belongs on line a, from the third mark of the ruler.

Read it in a fixed-width font. There's no limit on the years, but the whole history is kept in
memory: 100,000 years take about 4 seconds and 750 MB, and make a 200 MB book. The exit code is 1
if the book can't be saved, and 2 for a bad option.

## What's proved
These hold of the simulation's record of each year (src/layer.stet and src/mud.stet).
- A bite credits one uneaten word to one sea pig. No other word changes hands or is lost.
- That word is the richest one left in its fall, and a tasteless word is never eaten.
- Whoever ate a word was in a herd that walked to the ground where it fell, and was standing there.
- Within a year, a herd walks one ground at a time, and always upcurrent.
- An eaten word becomes as many spaces as it had characters, and an uneaten one is unchanged.

That news arrives with none of it eaten is checked on every fall, as the program runs.

## What's only tested
Printing that record is only tested, by reading books back for generated seeds (src/book.tests).
- The words in the lives fill every gap exactly once, and give back all that fell.
- The notes, the lives and the core agree on where each herd walked, ate and divided, and each herd
  starts a year where it ended the last.
- The greatest feast reads only "and then, slowly, the".

Also only tested: herds follow the freshest fall, lean years lose nothing, births, deaths and crabs
add up, and a seed always gives the same book.

## The source
src/history.stet runs the years. `stories` and `news` make the words, `foraging` moves the herds,
and `population` keeps their births, deaths and crabs. `book` prints the result, through `core`,
`notes` and `lives`. To add news, write a line in src/stories.stet.
