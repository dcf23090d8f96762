// The years that main_sheets.tests makes sheets of. Each has its core's title, and then its layer
// and note as they are in the book.

pub data SampleYear { arguments: Text, text: Text }

pub const orca_year = SampleYear {
  arguments: "--seed 5 --years 6 --sheet 2",
  text: """
    Core no. 5, being 6 years of the deep seabed

    YEAR 2               +-....:....1....:....2....:....3....:....4....:....5....-+
    Jul Clinker Bank   a | The              their          to       and the       |
                       b |                       of the                           |
    Apr Cold Saucer    c | The salmon smelled home from a thousand miles off, and |
                       d | some were so glad that they forgot about the seals.    |
    Jan Great Dimple   e | The            with       the                and they  |
                       f | roasted an    on the     until the     objected.       |
                         +--------------------------------------------------------+
      Current from the north. Of 55 words, 39 remain. I measured each gap, which is
      a way of listening.
      - The Mitten herd, four of them, kept to Great Dimple. It ate eight words at
        Great Dimple.
      - The Footstool herd, five strong, tiptoed from Flour Reach by way of Long
        Ooze to Clinker Bank. It ate five words at Clinker Bank.
      - The Candle herd, five strong, walked from Flour Reach by way of Long Ooze
        to Clinker Bank. It ate three words at Clinker Bank.
    """,
}

pub const whale_year = SampleYear {
  arguments: "--seed 5 --years 6 --sheet 3",
  text: """
    Core no. 5, being 6 years of the deep seabed

    YEAR 3               +-....:....1....:....2....:....3....:....4....:....5....-+
    Mar Widow's Apron  a |                                                        |
                       b |                                                        |
                       c |                                                        |
                       d |                                                        |
                       e |          and then, slowly, the                         |
                       f |                                                        |
                       g |                                                        |
                       h |                                                        |
                         +--------------------------------------------------------+
      Current from the east. Of 78 words, four remain. I have sieved this layer
      three times. It is the greatest feast in the core, and whatever it was, I
      believe they were happy.
      - The Mitten herd, four strong, tiptoed from Great Dimple to Widow's Apron.
        It ate 20 words at Widow's Apron. Jasper was born to Elsie. Nib was born to
        Hester. Bodkin was born to Sorrel. At Widow's Apron the herd divided, very
        politely: Hester took Jasper and Nib, and I have called them the Inkwell
        herd.
      - The Footstool herd, five strong, tiptoed from Clinker Bank by way of Little
        Dimple to Widow's Apron. It ate 26 words at Widow's Apron. Otto was born to
        Enid. Hazel was born to Una. Medlar was born to Pudge. Damson grew old and
        stopped. At Widow's Apron the herd divided: Enid took Una and Otto, and I
        have called them the Doorknob herd.
      - The Candle herd, five in all, ambled from Clinker Bank by way of Little
        Dimple to Widow's Apron. It ate 28 words at Widow's Apron. Ned grew old and
        stopped. Maud was born to Basil. Radish was born to Wick. Tuppence was born
        to Myrtle. At Widow's Apron the herd divided, without ill feeling: Myrtle
        took Maud and Tuppence, and I have called them the Bolster herd.
    """,
}

pub const letter_year = SampleYear {
  arguments: "--seed 5 --years 6 --sheet 4",
  text: """
    Core no. 5, being 6 years of the deep seabed

    YEAR 4               +-....:....1....:....2....:....3....:....4....:....5....-+
    Jun Pale Furrow    a | Someone on the               a        twice,      it   |
                       b |        and       it after the          it      with.   |
    May Second Thought c | A young          mistook a         for the way         |
                       d | The         pushed all night, and the     took it      |
                       e | anyway.                                                |
                         +--------------------------------------------------------+
      Current from the south-west. Of 41 words, 28 remain.
      - The Mitten herd, four of them, tiptoed from Widow's Apron by way of Second
        Thought to Pale Furrow. It ate three words at Second Thought.
      - The Footstool herd, four of them, plodded from Widow's Apron to Pale
        Furrow. It ate four words at Pale Furrow. Hob died, full of years. Gruel
        was born to Pudge.
      - The Candle herd, four strong, toiled from Widow's Apron by way of Second
        Thought and Pale Furrow to Cable Crossing. It ate one word at Second
        Thought and two words at Pale Furrow. Basil died quietly of age.
      - The Inkwell herd, three in all, ambled from Widow's Apron to Pale Furrow.
      - The Doorknob herd, three in all, plodded from Widow's Apron by way of Great
        Dimple to Pale Furrow.
      - The Bolster herd, three strong, trudged from Widow's Apron by way of Second
        Thought to Pale Furrow. It ate one word at Second Thought and two words at
        Pale Furrow. Tansy was born to Myrtle.
    """,
}

pub const lean_year = SampleYear {
  arguments: "--seed 5 --years 6 --sheet 5",
  text: """
    Core no. 5, being 6 years of the deep seabed

    YEAR 5               +-....:....1....:....2....:....3....:....4....:....5....-+
    Aug Sea Pen Row    a | A cloud went over that did not resemble anything. It   |
                       b | was followed at an interval by a similar cloud.        |
                         +--------------------------------------------------------+
      Current from the north-east. We know more about this year than anyone could
      wish.
      - The Mitten herd, four in all, trudged from Pale Furrow to Widow's Apron. It
        dozed among the great bones. Elsie died, being old.
      - The Footstool herd, four strong, stayed at Pale Furrow.
      - The Candle herd, three in all, did not stir from Cable Crossing. Wick died,
        being old.
      - The Inkwell herd, three strong, stayed at Pale Furrow.
      - The Doorknob herd, three of them, stood facing the current at Pale Furrow.
      - The Bolster herd, four strong, trudged from Pale Furrow to Great Dimple.
    """,
}

pub const hurricane_year = SampleYear {
  arguments: "--seed 11 --sheet 39",
  text: """
    Core no. 11, being 40 years of the deep seabed

    YEAR 39              +-....:....1....:....2....:....3....:....4....:....5....-+
    Oct Sea Pen Row    a | A                   the     to the        and a        |
                       b |       came,      and        like                       |
    Aug Sea Pen Row    c | The flying fish had a wonderful season, apart from     |
                       d | those who met the frigatebirds on the way up.          |
                         +--------------------------------------------------------+
      Current from the north-west. Of 36 words, 27 remain.
      - The Doorknob herd, a pair, spent the year at Far Pillow.
      - The Bonnet herd, just the two of them, plodded from Pale Furrow by way of
        Great Dimple and Little Dimple to Sea Pen Row. It ate four words at Sea Pen
        Row. The crab Staple no longer fitted under Tuppence, and walked off.
        Tuppence died, being old. At Sea Pen Row the herd fell in with the Bobbin
        herd, and was counted with them afterwards.
      - The Bobbin herd, four strong, toiled from Widow's Apron by way of Little
        Dimple to Sea Pen Row. It ate five words at Sea Pen Row. Burdock was born
        to Mungo. At Sea Pen Row, Posy sheltered a young crab, perhaps without
        noticing. I call it Nettle.
    """,
}

pub const orchard_year = SampleYear {
  arguments: "--seed 2 --years 200 --sheet 99",
  text: """
    Core no. 2, being 200 years of the deep seabed

    YEAR 99              +-....:....1....:....2....:....3....:....4....:....5....-+
    Sep Worm Script    a | A       of         set out for a warmer         and    |
                       b | misjudged the width of the                             |
    May Quiet Corner   c | The river broke its banks and sent us an          with |
                       d | the         still on it and a surprised                |
                         +--------------------------------------------------------+
      Current from the west. Of 37 words, 30 remain.
      - The Teapot-2 herd, four strong, walked from Clinker Bank to Worm Script. It
        ate four words at Worm Script. The crab Prickle-3 outgrew Hester-2, and
        went to seek its fortune. Crumpet-2 was born to Ida-2.
      - The Saltcellar-2 herd, six of them, spent the year at Far Pillow.
      - The Slipper-2 herd, three of them, came in from the unsurveyed dark, and
        walked from Lost Anchor by way of Glass Garden, Great Dimple and Cable
        Crossing to Quiet Corner. It ate three words at Quiet Corner. Quince-2 was
        born to Pippin-2.
    """,
}
